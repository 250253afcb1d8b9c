// Which cards would say "Covered", but have a claim that can't be made until a base is.
import ../../share/bases
import ../../share/demand { Need }
import ../../src/board { Board }

// By a line's id, the names of the bases that it waits for. A card that waits isn't covered either,
// so the bases are decided first.
pub fn awaited_bases(needs: [Need], board: Board) -> Map<Text, List<Text>> {
  order = bases.users_first(board.lines) catch _ { panic("a loop is never saved") }
  var awaited = Map<Text, List<Text>>(), uncovered = List<u32>()
  for at in reverse order {
    line = needs[at].line
    batches = board.batches.filter(batch => batch.preparation_id == line.id)
    if needs[at].tally().still_needed() > 0 or batches.any(batch => batch.doubt is not none) {
      uncovered.push(at)
      continue
    }

    missing = uncovered.filter(base => needs[base].line.goes_into(line))
    if not missing.is_empty() and batches.any(batch => not batch.stage.is_made) {
      awaited[line.id] = missing.sorted().map(base => Text(needs[base].line.recipe.name))
      uncovered.push(at)
    }
  }

  awaited
}
