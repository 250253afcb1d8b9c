// Reads a banquet's prep list out of the saved rows. Nothing here changes one.
import calls
import ../share/bases
import ../share/demand { Line, Menu }
import ../share/limit
import ../share/tally { Tally }
import ./state { State }

// A banquet's prep list, in the order that the chef wrote it.
pub fn lines_of(db: State, banquet_id: Str) -> List<Line> {
  // It has each of this banquet's preparations once, with its own batches, and nothing else.
  claim every line in result {
    db.preparations.row(line.id) is some(row)
      and row.banquet_id == banquet_id
      and identical(line.recipe, row.recipe)
      and line.started == db.started(line.id)
      and line.lost == db.lost_portions(line.id)
  }

  claim every id: Text {
    if db.preparations.row(id)?.banquet_id == banquet_id {
      any line in result { line.id == id }
    }
  }

  claim every i in 0..result.size {
    every j in 0..i { result[i].id != result[j].id }
  }

  db.preparations.all_with_key(it => it.banquet, banquet_id).map(row => Line {
    id: row.key(),
    recipe: row.value().recipe,
    started: db.started(row.key()),
    lost: db.lost_portions(row.key()),
  })
}

// One preparation's sums, which take its whole list to work out.
pub fn tally_of(db: State, id: Str, banquet_id: Str, menus: [Menu]) -> Tally {
  claim result.started == db.started(id)
  claim db.preparations.row(id)?.recipe.batch_size == result.batch_size
  claim any need in demand.needs(lines_of(db, banquet_id), menus) {
    need.line.id == id and result.portions == need.portions
  }

  needs = demand.needs(lines_of(db, banquet_id), menus)
  needs.first_where(need => need.line.id == id)?.tally() else panic("it's on its banquet's list")
}

// Refuses a change that has left a banquet with a list that can't be worked out.
pub fn check(db: State, banquet_id: Str, menus: [Menu]) {
  lines = lines_of(db, banquet_id)
  _ = bases.users_first(lines) catch cycle {
    names = cycle.nodes.map(at => Text(lines[at].recipe.name))
    fail calls.invalid(
      "A preparation can't go into itself, and this would put {names.join(" into ")} into {names[0]}."
    )
  }

  if not limit.fits(lines, menus) { fail calls.invalid(limit.refusal()) }
}
