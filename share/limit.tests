import ./demand { Recipe }
import ./values { BatchSize, Guests, PerBatch }

type Few = Int where 0 <= it <= 3

// One step of a chain of four. Each goes into the one before it, and the first is for the guests.
data Drawn { batch_size: BatchSize, taken: PerBatch, started: Few }

fn chain_of(drawn: [Drawn; 4]) -> List<Line> {
  List.filled_by(4, i => {
    var recipe = Recipe { name: "Step {i}", batch_size: drawn[i].batch_size, per_guest: Map() }
    if i == 0 {
      recipe.per_guest["beef"] = 100
    } else {
      recipe.per_batch["{i - 1}"] = drawn[i].taken
    }

    Line { id: "{i}", recipe, started: drawn[i].started }
  })
}

fn beef(guests: Guests) -> List<Menu> { [Menu { id: "beef", name: "Beef", guests }] }

// The proof only speaks of lists that can be worked out, so this tests that they can.
test "with the most guests that fit, every batch can be thrown out" (
  drawn: [Drawn; 4],
  thrown_out: List<Few>,
  is_steep: Bool,
) {
  var lines = chain_of(drawn)
  if is_steep {
    for edit line in lines { line.recipe.batch_size = 1 }
  }

  var guests: Guests = 0
  for bit in reverse 0..17 {
    if Guests.of(guests + (1 << bit)) is some(more) and fits(lines, beef(more)) { guests = more }
  }

  if not fits(lines, beef(guests)) { return }
  for at in thrown_out {
    if lines[at].started == 0 { continue }
    lines[at].started -= 1
    if at < 3 { lines[at + 1].lost += drawn[at + 1].taken }
    expect fits(lines, beef(guests))
    expect demand.needs(lines, beef(guests)).sum(need => need.portions) <= 1_000_000_000_000_000
  }
}

test "the largest chain of four is refused, and doesn't overflow" {
  lines = chain_of([Drawn { batch_size: 1, taken: 100_000, started: 0 }; 4])
  expect fits(lines, beef(0)) and not fits(lines, beef(1)) and not fits(lines, beef(100_000))
}
