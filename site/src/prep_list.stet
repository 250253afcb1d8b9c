// The prep list, which has a card for each preparation.
import icons { Icon }
import ../../src/board { Board }
import ./history { LatestChange }
import ./prep_card { PrepCard }
import ./preparation_forms { NewPreparationDialog, PreparationDialog }

pub view PrepList(board: Board) {
  var is_adding = false
  var edited_id: Text? = none

  if board.status is :open and board.latest_change is some(entry) { <LatestChange entry={entry}/> }
  if not board.lines.is_empty() { <Totals board={board}/> }
  <div class="row">
    <h2>"Preparations"</h2>
    if board.may_prepare and not board.menus.is_empty() {
      <button class="end" on.click={@is_adding = true}>
        <Icon name={icons.plus}/>"Add preparation"
      </button>
    }
  </div>
  if board.menus.is_empty() {
    <p class="empty">
      "This banquet needs its menus first. The coordinator or a chef adds them under Guest counts."
    </p>
  } else if board.lines.is_empty() {
    <p class="empty">"The chef hasn't listed any preparations yet."</p>
  }
  <div class="cards">
    for line in board.lines {
      <PrepCard line={line} board={board} on.edit={@edited_id = line.id}/>
    }
  </div>

  if @is_adding {
    <NewPreparationDialog
      banquet_id={board.id}
      menus={board.menus}
      lines={board.lines}
      on.close={@is_adding = false}
    />
  }
  if board.lines.first_where(it => @edited_id == it.id) is some(line) {
    <PreparationDialog line={line} menus={board.menus} on.close={@edited_id = none}/>
  }
}

view Totals(board: Board) {
  live tallies = board.lines.map(line => line.tally(board.menus))
  live made = board.batches.count(batch => batch.stage.is_made)

  <dl class="stats">
    <div>
      <dt>
        if board.status is :open { "Batches to start" } else { "Not started" }
      </dt>
      <dd>{@tallies.sum(it => it.still_needed()).with_commas()}</dd>
    </div>
    <div><dt>"Claimed"</dt><dd>{(board.batches.size - @made).with_commas()}</dd></div>
    <div><dt>"Made"</dt><dd>{@made.with_commas()}</dd></div>
    <div><dt>"To spare"</dt><dd>{@tallies.sum(it => it.surplus_batches()).with_commas()}</dd></div>
  </dl>
}
