// Each step of a chain of bases multiplies, so a list has to be kept small enough to work out.
import ./demand { Line, Menu }

// A browser's own numbers are exact up to here too.
const most_portions = 1_000_000_000_000_000

pub fn refusal() -> Text {
  "That would be too many portions to work out exactly. A banquet can have up to {most_portions.with_commas()}, counting what would be lost if every started batch were thrown out."
}

// Nobody is ever stopped from throwing out a batch, so this leaves room for that to happen to all
// of them.
pub fn fits(lines: [Line], menus: [Menu]) -> Bool {
  if lines.all(line => line.recipe.per_batch.is_empty()) { return true }
  demand.try_needs(at_worst(lines), menus) is some(needs)
    and needs.sum(need => i128(need.portions)) <= most_portions
}

// The same, once another batch is started on the line that has this id.
pub fn fits_another(lines: [Line], menus: [Menu], id: Str) -> Bool {
  fits(lines.map(line => Line { ..line, started: line.started + Int(line.id == id) }), menus)
}

fn at_worst(lines: [Line]) -> List<Line> {
  lines.map(base => {
    Line { ..base, lost: base.lost + lines.sum(user => user.started * base.portions_for(user)) }
  })
}
