// One preparation: where its demand comes from, and what's left to do.
import calls
import icons { Icon }
import locale
import ../../share/demand { Line, Menu, Recipe }
import ../../share/tally { Tally }
import ../../src/batches { ListedBatch }
import ../../src/board { Board }
import ./batch_rows { BatchRow }
import ./gauge { Gauge }
import ./words

pub view PrepCard(line: Line, board: Board, on.edit) {
  live recipe = line.recipe
  live tally = line.tally(board.menus)
  live used_by = board.menus.filter(menu => @recipe.portions_each(menu) > 0)
  live batches = board.batches.filter(batch => batch.preparation_id == line.id)

  <article class="card prep" aria-label={@recipe.name} tabindex="-1">
    <header>
      <div>
        <h3>
          {@recipe.name}
          if board.may_prepare {
            <button class="ghost icon small" aria-label="Edit {@recipe.name}" on.click={on.edit()}>
              <Icon name={icons.pencil}/>
            </button>
          }
        </h3>
        <p class="demand">
          "{words.portions(@tally.portions)}, in batches of {@recipe.batch_size.with_commas()}"
        </p>
        <p class="sources muted">{sources(@recipe, @used_by)}</p>
      </div>
      if board.status is :open { <Verdict still_needed={@tally.still_needed()}/> }
    </header>
    <Gauge tally={@tally} made={@batches.count(batch => batch.stage.is_made)}/>
    <div class="slack">
      if @tally.surplus() > 0 {
        <p class="surplus" class.warning={@tally.surplus_batches() > 0}>{surplus(@tally)}</p>
      }
      if board.status is :open and not @used_by.is_empty() {
        <p class="room muted">{room(line, @used_by, board.menus)}</p>
      }
    </div>
    if not @recipe.note.is_blank() { <p class="note">{@recipe.note}</p> }

    // This is above the batches, so that it doesn't move under a finger when one is added.
    if board.may_claim and @tally.still_needed() > 0 { <ClaimButton line={line}/> }
    <Batches name={@recipe.name} batches={@batches}/>
  </article>
}

view Verdict(still_needed: Int) {
  if still_needed > 0 {
    <p class="verdict needed"><strong>{still_needed.with_commas()}</strong>" to start"</p>
  } else {
    <p class="verdict covered"><Icon name={icons.check}/>"Covered"</p>
  }
}

view ClaimButton(line: Line) {
  live decision = calls.deciding_on(line.recipe)

  <button
    class="primary claim"
    aria-label="Claim a batch of {line.recipe.name}"
    on.click={await Server.batches.claim_one(line.id, @decision.seen)}
  >
    "Claim a batch"
  </button>
}

// The made ones are folded away, since there's seldom more to do with them.
view Batches(name: Str, batches: List<ListedBatch>) {
  live made = batches.count(batch => batch.stage.is_made)

  if @made < batches.size {
    <BatchList name={name} batches={batches} is_made={false}/>
  }
  if @made > 0 {
    <details>
      <summary>"{words.batches(@made)} made"</summary>
      <BatchList name={name} batches={batches} is_made={true}/>
    </details>
  }
}

view BatchList(name: Str, batches: List<ListedBatch>, is_made: Bool) {
  <ul class="batches">
    for i, batch in batches if batch.stage.is_made == is_made key batch.stage.id {
      <BatchRow batch={batch} label="{name} batch {i + 1}">
        <strong>
          if batch.is_mine { "You" } else { {batch.cook} }
        </strong>
      </BatchRow>
    }
  </ul>
}

fn surplus(tally: Tally) -> Text {
  portions = "Surplus of {words.portions(tally.surplus())}"
  if tally.surplus_batches() == 0 { return portions }
  "{portions}, with {tally.surplus_batches().with_noun("whole batch", "whole batches")} to spare"
}

// Shows the sum, as in "Beef 50 × 2 + Fish 22".
fn sources(recipe: Recipe, used_by: [Menu]) -> Text {
  if used_by.is_empty() { return "No menu uses this any more." }
  terms = used_by.map(menu => match recipe.portions_each(menu) {
    1 => "{menu.name} {menu.guests.with_commas()}"
    portions => "{menu.name} {menu.guests.with_commas()} × {portions}"
  })

  terms.join(" + ")
}

// The menus have the same room unless their guests get different numbers of portions.
fn room(line: Line, used_by: [Menu], menus: [Menu]) -> Text {
  rooms = used_by.filter_map(menu => line.room_for(menu, menus))
  if rooms.all(room => room == rooms[0]) { return words.room(rooms[0]) }
  choices = List.filled_by(rooms.size, i => "{rooms[i].with_commas()} more on {used_by[i].name}")
  "Room for {locale.list(choices, :disjunction)}"
}
