// Finds a preparation from any banquet, so that the chef doesn't have to type it again.
import widgets/combobox { Combobox }
import ../../share/demand { Recipe }
import ../../src/templates
import ./name_search { Term }

const most_offered = 8

// It leaves out the names in `listed`, and draws nothing if that leaves none.
pub view RecipePicker(listed: List<Text>, on.pick: Recipe) {
  var typed = ""
  live loaded = Server.templates.known_recipes()
  live known = (@loaded else []).filter(recipe => not listed.has(recipe.name))
  live names = @known.map(recipe => Term(recipe.name))
  live matches = positions_of(Term(@typed), @names)
  live offered = @matches[..min(@matches.size, most_offered)].map(at => copy @known[at])

  if not @known.is_empty() {
    <Combobox
      aria-label="Reuse an earlier preparation"
      placeholder="Reuse an earlier preparation…"
      text={@typed}
      options={@offered}
      no_options="None has that name."
      on.input={@typed = value}
      on.pick={
        @typed = ""
        on.pick(value)
      }
    >
      view heading(_, at) {
        if at == 0 and @offered.size < @matches.size {
          more =
            (@matches.size - @offered.size).with_noun("more match isn't", "more matches aren't")
          <p class="muted left-out">"{more} shown."</p>
        }
      }
      view row(recipe) {
        "{recipe.name}, in batches of {recipe.batch_size.with_commas()}"
      }
    </Combobox>
  }
}

// The one whose whole name was typed comes first, since no more typing could single it out.
fn positions_of(sought: Term, names: [Term]) -> List<Size> {
  var found = List<Size>()
  for at, name in names {
    if sought.is_all_of(name) { found.insert(0, at) } else if sought.is_in(name) { found.push(at) }
  }

  found
}
