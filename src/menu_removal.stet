// The preparations that were only there for a menu, and go when a chef removes it.
import server/backend { Tx, User }
import ../share/bases
import ../share/demand { Line, Menu }
import ../share/events { Event }
import ../share/values { Name }
import ./access
import ./history
import ./preparations
import ./roles
import ./state { Preparation, State }

// ## On a list

// They're in the list's order. One that has batches has to stay, and so its bases stay too.
fn only_for(menu_id: Str, lines: [Line], other_menus: [Menu]) -> List<Line> {
  require every i in 0..lines.size {
    every j in 0..i { lines[i].id != lines[j].id }
  }

  claim identical(result, lines.filter(line => is_among(line, result)))
  claim every line in lines {
    is_among(line, result) == is_only_for(line, menu_id, lines, other_menus, result)
  }

  order = bases.users_first(lines) catch _ { panic("a list that has a loop is never saved") }
  var going = Set<Text>()
  for done, at in order {
    invariant every line in lines {
      if going.has(line.id) { can_go(line, menu_id, lines, other_menus, going) }
    }

    invariant every i in 0..done {
      if can_go(lines[order[i]], menu_id, lines, other_menus, going) {
        going.has(lines[order[i]].id)
      }
    }

    if can_go(lines[at], menu_id, lines, other_menus, going) { going.add(lines[at].id) }
  }

  lines.filter(line => going.has(line.id))
}

// `going` has to be right for the preparations that use this one.
fn can_go(line: Line, menu_id: Str, lines: [Line], other_menus: [Menu], going: Set<Text>) -> Bool {
  line.started == 0
    and other_menus.all(menu => not line.recipe.per_guest.has(menu.id))
    and (line.recipe.per_guest.has(menu_id) or lines.any(user => line.goes_into(user)))
    and lines.all(user => going.has(user.id) or not line.goes_into(user))
}

spec fn is_among(line: Line, lines: [Line]) -> Bool {
  any other in lines { other.id == line.id }
}

// Whether a line has no batches, and has a use, and every use is this menu or is going.
spec fn is_only_for(
  line: Line,
  menu_id: Str,
  lines: [Line],
  other_menus: [Menu],
  going: [Line],
) -> Bool {
  line.started == 0
    and (line.recipe.per_guest.has(menu_id) or any user in lines { line.goes_into(user) })
    and (every menu in other_menus { not line.recipe.per_guest.has(menu.id) })
    and every user in lines {
      if line.goes_into(user) { is_among(user, going) }
    }
}

// ## In the saved rows

// A preparation that would go with a menu, as the chef is asked about it.
pub data Going { id: Text, name: Name }

// What would go if this user removed the menu at `at`.
pub fn going_with(db: State, user: User, banquet_id: Str, menus: [Menu], at: Size) -> List<Going> {
  claim every going in result {
    db.preparations.row(going.id) is some(row)
      and row.banquet_id == banquet_id
      and row.recipe.name == going.name
  }

  claim every id: Text {
    if db.preparations.row(id) is some(row) and row.banquet_id == banquet_id {
      is_named(id, result)
        == (roles.with_rank(user.role) is :chef
          and db.started(id) == 0
          and (row.recipe.per_guest.has(menus[at].id) or goes_into_any(db, row, []))
          and (every i, menu in menus { i == at or not row.recipe.per_guest.has(menu.id) })
          and not goes_into_any(db, row, result))
    }
  }

  if not access.duties(user).has(:prepare) { return [] }
  other_menus = menus[..at] + menus[at + 1..]
  lines = preparations.lines_of(db, banquet_id)
  own = only_for(menus[at].id, lines, other_menus)
  named = own.map(line => Going { id: line.id, name: line.recipe.name })
  prove every line in lines { is_named(line.id, named) == is_among(line, own) }
  prove every line in lines {
    db.preparations.row(line.id) is some(row)
      and goes_into_any(db, row, []) == (any other in lines { line.goes_into(other) })
      and goes_into_any(db, row, named)
        == (any other in lines { line.goes_into(other) and not is_among(other, own) })
  }

  prove every line in lines {
    (every i, menu in menus { i == at or not line.recipe.per_guest.has(menu.id) })
      == (every menu in other_menus { not line.recipe.per_guest.has(menu.id) })
  }

  named
}

pub fn take_off(edit db: State, edit tx: Tx, banquet_id: Str, named: [Going]) {
  claim are_taken_off(old db, db, named)
  claim every going in named {
    tells(old db, db, banquet_id, :preparation_removed(going.name))
  }

  claim only_adds_entries(old db, db, banquet_id)

  for done, going in named {
    invariant only_adds_entries(old db, db, banquet_id)
    invariant are_taken_off(old db, db, named[..done])
    invariant every i in 0..done {
      tells(old db, db, banquet_id, :preparation_removed(named[i].name))
    }

    spec earlier = db
    db.preparations.remove(going.id)
    history.record(edit db, edit tx, banquet_id, :preparation_removed(going.name))
    prove tells(earlier, db, banquet_id, :preparation_removed(going.name))
    proof entries_add_up(old db, earlier, db, banquet_id)
  }
}

pub proof fn entries_add_up(first: State, second: State, third: State, banquet_id: Str) {
  require only_adds_entries(first, second, banquet_id)
    and only_adds_entries(second, third, banquet_id)
  claim only_adds_entries(first, third, banquet_id)
  claim every event: Event {
    if tells(first, second, banquet_id, event) or tells(second, third, banquet_id, event) {
      tells(first, third, banquet_id, event)
    }
  }
}

pub spec fn tells(before: State, after: State, banquet_id: Str, event: Event) -> Bool {
  any id: Text {
    before.history.row((banquet_id, id)) is none
      and after.history.row((banquet_id, id))?.event == event
  }
}

spec fn only_adds_entries(before: State, after: State, banquet_id: Str) -> Bool {
  after.history.count_in(:under(banquet_id)) >= before.history.count_in(:under(banquet_id))
    and every id: Text {
      before.history.row((banquet_id, id)) is none
        or identical(after.history.row((banquet_id, id)), before.history.row((banquet_id, id)))
    }
}

spec fn is_named(id: Str, named: [Going]) -> Bool {
  any going in named { going.id == id }
}

// Whether a base goes into a preparation that's on its banquet's list, other than these.
spec fn goes_into_any(db: State, base: Preparation, but: [Going]) -> Bool {
  any id: Text {
    db.preparations.row(id)?.banquet_id == base.banquet_id
      and base.recipe.per_batch.has(id)
      and not is_named(id, but)
  }
}

pub spec fn are_taken_off(before: State, after: State, named: [Going]) -> Bool {
  every id: Text {
    if is_named(id, named) {
      after.preparations.row(id) is none
    } else {
      identical(after.preparations.row(id), before.preparations.row(id))
    }
  }
}

// Whether a menu or a preparation that's on its banquet uses this one.
pub spec fn is_used(db: State, preparation: Preparation) -> Bool {
  (db.banquets.row(preparation.banquet_id) is some(banquet)
      and any menu in banquet.menus { preparation.recipe.per_guest.has(menu.id) })
    or goes_into_any(db, preparation, [])
}
