// The prep list, which has a card for each preparation.
import icons { Icon }
import ../../share/demand { Need }
import ../../src/board { Board }
import ./cards { cards_of }
import ./history { LatestChange }
import ./name_search { Term }
import ./overview { Overview }
import ./prep_card { PrepCard }
import ./preparation_forms { NewPreparationDialog, PreparationDialog }
import ./words

pub view PrepList(board: Board) {
  live needs = demand.needs(board.lines, board.menus)

  if board.status is :open and board.latest_change is some(entry) { <LatestChange entry={entry}/> }
  if board.menus.is_empty() and board.lines.is_empty() {
    <p class="empty">
      "This banquet needs its menus first. The coordinator or a chef adds them under Guest counts."
    </p>
  } else {
    <Overview board={board} needs={@needs}/>
    <Preparations board={board} needs={@needs}/>
  }
}

view Preparations(board: Board, needs: List<Need>) {
  var search = ""
  var hides_finished = false
  var is_adding = false
  var edited_id: Text? = none
  live cards = cards_of(needs, board)
  live sought = Term(@search)
  live shown = @cards.filter(card => {
    @sought.is_in(Term(card.need.line.recipe.name)) and not (@hides_finished and card.is_finished)
  })

  <div class="row tools">
    <h2>"Preparations"</h2>
    if not board.lines.is_empty() {
      <label>
        <input type="checkbox" role="switch" checked={edit @hides_finished}/>"Hide finished"
      </label>
      <input
        type="search"
        aria-label="Find a preparation"
        placeholder="Find…"
        value={edit @search}
      />
    }
    if board.may_prepare {
      <button on.click={@is_adding = true}><Icon name={icons.plus}/>"Add preparation"</button>
    }
  </div>
  if board.lines.is_empty() {
    <p class="empty">"The chef hasn't listed any preparations yet."</p>
  } else if @shown.is_empty() {
    <p class="empty">
      if @sought.is_empty() { "{all_made(board)}" } else { "No preparation matches." }
    </p>
  }
  <div class="cards">
    for card in @shown key card.need.line.id {
      <PrepCard card={card} needs={needs} board={board} on.edit={@edited_id = card.need.line.id}/>
    }
  </div>

  if @is_adding {
    <NewPreparationDialog
      banquet_id={board.id}
      menus={board.menus}
      lines={board.lines}
      on.close={@is_adding = false}
    />
  }
  if board.lines.first_where(it => @edited_id == it.id) is some(line) {
    <PreparationDialog
      line={line}
      menus={board.menus}
      lines={board.lines}
      on.close={@edited_id = none}
    />
  }
}

fn all_made(board: Board) -> Text {
  unlisted = demand.unlisted_menus(board.menus, board.lines)
  if unlisted.is_empty() { return "Everything is made." }
  "{words.nothing_listed(unlisted)} The rest is made."
}
