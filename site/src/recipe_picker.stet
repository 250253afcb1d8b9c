// Finds a preparation from any banquet, so that the chef doesn't have to type it again.
import text_search
import widgets/combobox { Combobox }
import ../../share/demand { Recipe }
import ../../src/templates

const most_offered = 8

// It leaves out the names in `listed`, and draws nothing if that leaves none.
pub view RecipePicker(listed: List<Text>, on.pick: Recipe) {
  var typed = ""
  live loaded = Server.templates.known_recipes()
  live known = (@loaded else []).filter(recipe => not listed.has(recipe.name))
  live matches = @known.filter(recipe => text_search.contains(recipe.name, @typed))

  if not @known.is_empty() {
    <Combobox
      aria-label="Reuse an earlier preparation"
      placeholder="Reuse an earlier preparation…"
      text={@typed}
      options={@matches[..min(@matches.size, most_offered)]}
      no_options="None has that name."
      on.input={@typed = value}
      on.pick={
        @typed = ""
        on.pick(value)
      }
    >
      view row(recipe) {
        "{recipe.name}, in batches of {recipe.batch_size.with_commas()}"
      }
    </Combobox>
  }
}
