// One preparation: where its demand comes from, and what's left to do.
import calls
import icons { Icon }
import locale
import widgets/dialog
import ../../share/demand { Line, Need }
import ../../src/batches { ListedBatch }
import ../../src/board { Board }
import ../../src/preparations
import ./batch_rows { BatchRow }
import ./cards { Card, Verdict, is_done }
import ./gauge { Gauge }
import ./prep_words
import ./words

pub view PrepCard(card: Card, needs: List<Need>, board: Board, on.edit) {
  live line = card.need.line
  live recipe = @line.recipe
  live tally = card.need.tally()
  live users = needs.filter(user => @line.goes_into(user.line))

  <article class="card prep" aria-label={@recipe.name} tabindex="-1">
    <header>
      <div>
        <h3>
          {@recipe.name}
          if board.may_prepare {
            <button class="ghost icon small" aria-label="Edit {@recipe.name}" on.click={on.edit()}>
              <Icon name={icons.pencil}/>
            </button>
          }
        </h3>
        <p class="demand">
          "{words.portions(@tally.portions)}, in batches of {@recipe.batch_size.with_commas()}"
        </p>
      </div>
      if card.verdict is some(verdict) { <VerdictLines verdict={verdict}/> }
    </header>
    <p class="sources muted">{prep_words.sources(@line, board.menus, @users)}</p>
    if board.may_prepare and @line.lost > 0 { <ClearLostButton line={@line}/> }
    <Gauge tally={@tally} made={card.batches.count(batch => batch.stage.is_made)}/>
    if prep_words.takes(@line, board.lines) is some(takes) { <p class="takes">{takes}</p> }
    if not @recipe.note.is_blank() { <p class="note">{@recipe.note}</p> }
    if board.may_claim {
      <ClaimButton line={@line} is_needed={@tally.still_needed() > 0}/>
    }
    <div class="slack">
      if @tally.surplus() > 0 {
        <p class="surplus" class.warning={@tally.surplus_batches() > 0}>
          {prep_words.surplus(@tally)}
        </p>
      }
      if board.status is :open
          and @users.is_empty()
          and prep_words.room(card.need, board.menus) is some(room) {
        <p class="room">{room}</p>
      }
    </div>
    <Batches name={@recipe.name} batches={card.batches} board={board}/>
  </article>
}

view VerdictLines(verdict: Verdict) {
  <div class="verdicts">
    match verdict {
      :to_do(to_start, to_check) => {
        if to_start > 0 {
          <p class="verdict needed"><strong>{to_start.with_commas()}</strong>" to start"</p>
        }
        if to_check > 0 {
          <p class="verdict warning">
            <strong>{to_check.with_commas()}</strong>
            if to_check == 1 { " batch to check" } else { " batches to check" }
          </p>
        }
      }
      :waiting(bases) => <p class="verdict waiting warning">"Waiting for {locale.list(bases)}"</p>
      :covered => <p class="verdict covered"><Icon name={icons.check}/>"Covered"</p>
    }
  </div>
}

// This stays in place once the last batch has gone, so that a second tap can't land on another
// button.
view ClaimButton(line: Line, is_needed: Bool) {
  live decision = calls.deciding_on(line.recipe)

  <button
    class="claim"
    class.primary={is_needed}
    disabled={not is_needed}
    aria-label={if is_needed { "Claim a batch of {line.recipe.name}" }}
    on.click={await Server.batches.claim_one(line.id, @decision.seen)}
  >
    if is_needed { "Claim a batch" } else { "No more needed" }
  </button>
}

view ClearLostButton(line: Line) {
  live decision = calls.deciding_on(line.lost)

  <button
    class="small clear-lost"
    aria-label="Clear lost portions of {line.recipe.name}"
    on.click={
      question = "Clear {words.lost(line.lost)} of {line.recipe.name}?"
      detail = "The list will stop asking for them to be made again."
      if await dialog.confirm(question, detail: detail, accept: "Clear", decline: "Keep them") {
        await Server.preparations.clear_lost(line.id, @decision.seen)
      }
    }
  >
    "Clear lost portions"
  </button>
}

// Those that are done are folded away, since there's seldom more to do with them.
view Batches(name: Str, batches: List<ListedBatch>, board: Board) {
  live made = batches.count(batch => batch.stage.is_made)
  live done = batches.count(batch => is_done(batch, board))

  if @done < batches.size {
    <BatchList name={name} batches={batches} board={board} are_done={false}/>
  }
  if @done > 0 {
    <details>
      <summary>
        if @done == @made {
          "{words.batches(@done)} made"
        } else {
          "{@done.with_noun("other batch", "other batches")} made"
        }
      </summary>
      <BatchList name={name} batches={batches} board={board} are_done={true}/>
    </details>
  }
}

view BatchList(name: Str, batches: List<ListedBatch>, board: Board, are_done: Bool) {
  <ul class="batches">
    for i, batch in batches if is_done(batch, board) == are_done key batch.stage.id {
      <BatchRow batch={batch} label="{name} batch {i + 1}">
        <strong>
          if batch.is_mine { "You" } else { {batch.cook} }
        </strong>
      </BatchRow>
    }
  </ul>
}
