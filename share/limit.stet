// Each step of a chain of bases multiplies, so a list has to be kept small enough to work out.
import ./demand { Line, Menu }

// A browser's own numbers are exact up to here too.
const most_portions = 1_000_000_000_000_000

pub fn refusal() -> Text {
  "That would be too many portions to work out exactly. A banquet can have up to {most_portions.with_commas()}, counting what would be lost if every started batch were thrown out."
}

// Nobody is ever stopped from throwing out a batch, so this leaves room for that to happen to all
// of them.
pub fn fits(lines: [Line], menus: [Menu]) -> Bool {
  claim if every line in lines { line.recipe.per_batch.is_empty() } { result }

  if lines.all(line => line.recipe.per_batch.is_empty()) { return true }
  demand.try_needs(at_worst(lines), menus) is some(needs)
    and needs.sum(need => i128(need.portions)) <= most_portions
}

// The same, once another batch is started on the line that has this id.
pub fn fits_another(lines: [Line], menus: [Menu], id: Str) -> Bool {
  claim if every line in lines { line.recipe.per_batch.is_empty() } { result }

  fits(lines.map(line => Line { ..line, started: line.started + Int(line.id == id) }), menus)
}

fn at_worst(lines: [Line]) -> List<Line> {
  lines.map(base => {
    Line { ..base, lost: base.lost + lines.sum(user => user.started * base.portions_for(user)) }
  })
}

// Whether `after` is `before` with a batch taken off the line at `at`, and no more lost than that
// batch took.
spec fn drops_a_batch(before: [Line], after: [Line], at: Size) -> Bool {
  at < before.size and after.size == before.size and every i, line in before {
    after[i].id == line.id
      and identical(after[i].recipe, line.recipe)
      and after[i].started == line.started - Int(i == at)
      and after[i].lost <= line.lost + line.portions_for(before[at])
  }
}

spec fn taken_of(base: Line, lines: [Line]) -> Int {
  lines.sum(user => user.started * base.portions_for(user))
}

proof fn one_fewer_takes_less(before: [Line], after: [Line], at: Size, i: Size) {
  require drops_a_batch(before, after, at) and i < before.size
  claim taken_of(after[i], after)
    == taken_of(before[i], before) - before[i].portions_for(before[at])

  prove before == before[..at] + [before[at]] + before[at + 1..]
  prove after == after[..at] + [after[at]] + after[at + 1..]
  prove taken_of(after[i], after[..at]) == taken_of(before[i], before[..at])
  prove taken_of(after[i], after[at + 1..]) == taken_of(before[i], before[at + 1..])
}

// Giving back or throwing out a batch raises none of the portions that the limit counts.
pub proof fn dropping_a_batch_needs_no_room(
  before: [Line],
  after: [Line],
  menus: [Menu],
  at: Size,
) {
  require drops_a_batch(before, after, at)
  claim if demand.needs(at_worst(before), menus) returns earlier
      and demand.needs(at_worst(after), menus) returns later {
    every i in 0..before.size { later[i].portions <= earlier[i].portions }
  }

  if at_worst(before) returns worst
      and at_worst(after) returns lesser
      and demand.needs(worst, menus) returns earlier
      and demand.needs(lesser, menus) returns later {
    prove every i in 0..before.size { lesser[i].lost <= worst[i].lost } by {
      one_fewer_takes_less(before, after, at, i)
    }

    prove every i in 0..before.size {
      demand.wanted(lesser[i], menus, earlier) <= demand.wanted(worst[i], menus, earlier)
    }

    prove demand.would_do(earlier, lesser, menus)
    prove every i in 0..before.size { later[i].portions <= earlier[i].portions } by {
      demand.users_decide(lesser[i], later, earlier)
    }
  }
}
