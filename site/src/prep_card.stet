// One preparation: where its demand comes from, and what's left to do.
import icons { Icon }
import locale
import ../../share/demand { Line, Menu, Recipe }
import ../../src/board { Board }
import ./words

pub view PrepCard(line: Line, board: Board, on.edit) {
  live recipe = line.recipe
  live tally = line.tally(board.menus)
  live used_by = board.menus.filter(menu => @recipe.portions_each(menu) > 0)

  <article class="card prep" aria-label={@recipe.name} tabindex="-1">
    <header>
      <div>
        <h3>
          {@recipe.name}
          if board.may_prepare {
            <button class="ghost icon small" aria-label="Edit {@recipe.name}" on.click={on.edit()}>
              <Icon name={icons.pencil}/>
            </button>
          }
        </h3>
        <p class="demand">
          "{words.portions(@tally.portions)}, in batches of {@recipe.batch_size.with_commas()}"
        </p>
        <p class="sources muted">{sources(@recipe, @used_by)}</p>
      </div>
      if @tally.still_needed() > 0 {
        <p class="verdict needed">
          <strong>{@tally.still_needed().with_commas()}</strong>" to start"
        </p>
      } else {
        <p class="verdict covered"><Icon name={icons.check}/>"Covered"</p>
      }
    </header>
    if not @recipe.note.is_blank() { <p class="note">{@recipe.note}</p> }
    if not @used_by.is_empty() {
      <p class="room muted">{room(line, @used_by, board.menus)}</p>
    }
  </article>
}

// Shows the sum, as in "Beef 50 × 2 + Fish 22".
fn sources(recipe: Recipe, used_by: [Menu]) -> Text {
  if used_by.is_empty() { return "No menu uses this any more." }
  terms = used_by.map(menu => match recipe.portions_each(menu) {
    1 => "{menu.name} {menu.guests.with_commas()}"
    portions => "{menu.name} {menu.guests.with_commas()} × {portions}"
  })

  terms.join(" + ")
}

// The menus have the same room unless their guests get different numbers of portions.
fn room(line: Line, used_by: [Menu], menus: [Menu]) -> Text {
  rooms = used_by.filter_map(menu => line.room_for(menu, menus))
  if rooms.all(room => room == rooms[0]) { return words.room(rooms[0]) }
  choices = List.filled_by(rooms.size, i => "{rooms[i].with_commas()} more on {used_by[i].name}")
  "Room for {locale.list(choices, :disjunction)}"
}
