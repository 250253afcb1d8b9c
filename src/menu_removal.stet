// The preparations that were only there for a menu, and go when a chef removes it.
import server/backend { Tx, User }
import ../share/bases
import ../share/demand { Line, Menu, Need }
import ../share/values { Name }
import ./access
import ./history { only_adds_entries, tells }
import ./lists
import ./roles
import ./state { Preparation, State }

// ## On a list

// They're in the list's order. One that has batches has to stay, and so its bases stay too.
fn only_for(menu_id: Str, lines: [Line], other_menus: [Menu]) -> List<Line> {
  require every i in 0..lines.size {
    every j in 0..i { lines[i].id != lines[j].id }
  }

  claim identical(result, lines.filter(line => is_among(line, result)))
  claim every line in lines {
    is_among(line, result) == is_only_for(line, menu_id, lines, other_menus, result)
  }

  order = bases.users_first(lines) catch _ { panic("a list that has a loop is never saved") }
  var going = Set<Text>()
  for done, at in order {
    invariant every line in lines {
      if going.has(line.id) { can_go(line, menu_id, lines, other_menus, going) }
    }

    invariant every i in 0..done {
      if can_go(lines[order[i]], menu_id, lines, other_menus, going) {
        going.has(lines[order[i]].id)
      }
    }

    if can_go(lines[at], menu_id, lines, other_menus, going) { going.add(lines[at].id) }
  }

  lines.filter(line => going.has(line.id))
}

// `going` has to be right for the preparations that use this one.
fn can_go(line: Line, menu_id: Str, lines: [Line], other_menus: [Menu], going: Set<Text>) -> Bool {
  line.started == 0
    and other_menus.all(menu => not line.recipe.per_guest.has(menu.id))
    and (line.recipe.per_guest.has(menu_id) or lines.any(user => line.goes_into(user)))
    and lines.all(user => not line.goes_into(user) or going.has(user.id))
}

spec fn is_among(line: Line, lines: [Line]) -> Bool {
  any other in lines { other.id == line.id }
}

// Whether a line has no batches, and has a use, and every use is this menu or is going.
spec fn is_only_for(
  line: Line,
  menu_id: Str,
  lines: [Line],
  other_menus: [Menu],
  going: [Line],
) -> Bool {
  line.started == 0
    and (line.recipe.per_guest.has(menu_id) or any user in lines { line.goes_into(user) })
    and (every menu in other_menus { not line.recipe.per_guest.has(menu.id) })
    and every user in lines {
      if line.goes_into(user) { is_among(user, going) }
    }
}

// ## In the saved rows

// A preparation that would go with a menu, as the chef is asked about it.
pub data Going { id: Text, name: Name }

// What would go if this user removed the menu at `at`.
pub fn going_with(db: State, user: User, banquet_id: Str, menus: [Menu], at: Size) -> List<Going> {
  claim every going in result {
    db.preparations.row(going.id) is some(row)
      and row.banquet_id == banquet_id
      and row.recipe.name == going.name
  }

  claim every id: Text {
    if db.preparations.row(id) is some(row) and row.banquet_id == banquet_id {
      is_named(id, result)
        == (roles.with_rank(user.role) is :chef
          and db.started(id) == 0
          and (row.recipe.per_guest.has(menus[at].id) or goes_into_any(db, row, []))
          and (every i, menu in menus { i == at or not row.recipe.per_guest.has(menu.id) })
          and not goes_into_any(db, row, result))
    }
  }

  if not access.duties(user).has(:prepare) { return [] }
  other_menus = menus[..at] + menus[at + 1..]
  lines = lists.lines_of(db, banquet_id)
  own = only_for(menus[at].id, lines, other_menus)
  named = own.map(line => Going { id: line.id, name: line.recipe.name })

  // The prover needs each part of the claim restated from lines to rows.
  prove every line in lines { is_named(line.id, named) == is_among(line, own) }
  prove every line in lines {
    db.preparations.row(line.id) is some(row)
      and goes_into_any(db, row, []) == (any other in lines { line.goes_into(other) })
      and goes_into_any(db, row, named)
        == (any other in lines { line.goes_into(other) and not is_among(other, own) })
  }

  prove every line in lines {
    (every i, menu in menus { i == at or not line.recipe.per_guest.has(menu.id) })
      == (every menu in other_menus { not line.recipe.per_guest.has(menu.id) })
  }

  named
}

pub fn take_off(edit db: State, edit tx: Tx, banquet_id: Str, named: [Going]) {
  claim are_taken_off(old db, db, named)
  claim every going in named {
    tells(old db, db, banquet_id, :preparation_removed(going.name))
  }

  claim only_adds_entries(old db, db, banquet_id)

  for done, going in named {
    invariant only_adds_entries(old db, db, banquet_id)
    invariant are_taken_off(old db, db, named[..done])
    invariant every i in 0..done {
      tells(old db, db, banquet_id, :preparation_removed(named[i].name))
    }

    spec earlier = db
    db.preparations.remove(going.id)
    history.record(edit db, edit tx, banquet_id, :preparation_removed(going.name))
    prove tells(earlier, db, banquet_id, :preparation_removed(going.name))
    proof history.entries_add_up(old db, earlier, db, banquet_id)
  }
}

spec fn is_named(id: Str, named: [Going]) -> Bool {
  any going in named { going.id == id }
}

// Whether a base goes into a preparation that's on its banquet's list, other than these.
spec fn goes_into_any(db: State, base: Preparation, but: [Going]) -> Bool {
  any id: Text {
    db.preparations.row(id)?.banquet_id == base.banquet_id
      and base.recipe.per_batch.has(id)
      and not is_named(id, but)
  }
}

pub spec fn are_taken_off(before: State, after: State, named: [Going]) -> Bool {
  every id: Text {
    if is_named(id, named) {
      after.preparations.row(id) is none
    } else {
      identical(after.preparations.row(id), before.preparations.row(id))
    }
  }
}

// Whether a menu or a preparation that's on its banquet uses this one.
pub spec fn is_used(db: State, preparation: Preparation) -> Bool {
  (db.banquets.row(preparation.banquet_id) is some(banquet)
      and any menu in banquet.menus { preparation.recipe.per_guest.has(menu.id) })
    or goes_into_any(db, preparation, [])
}

// ## Those that stay keep their portions and their batches to start

// Those that go had no batches, even to start, so they took nothing of the others.
pub proof fn the_rest_keep_their_portions(
  lines: [Line],
  kept: [Line],
  menus: [Menu],
  others: [Menu],
  at: Size,
) {
  require at < menus.size and menus[at].guests == 0 and others == menus[..at] + menus[at + 1..]
  require every i in 0..lines.size {
    (lines[i].started > 0 or lines[i].lost == 0) and every j in 0..i { lines[i].id != lines[j].id }
  }

  claim if only_for(menus[at].id, lines, others) returns going
      and identical(kept, lines.filter(line => not is_among(line, going)))
      and demand.needs(lines, menus) returns earlier
      and demand.needs(kept, others) returns later {
    stayed = earlier.filter(need => not is_among(need.line, going))
    later.size == stayed.size and every i, need in later {
      need.line.id == stayed[i].line.id
        and need.portions == stayed[i].portions
        and need.tally().still_needed() == stayed[i].tally().still_needed()
    }
  }

  if only_for(menus[at].id, lines, others) returns going
      and identical(kept, lines.filter(line => not is_among(line, going)))
      and demand.needs(lines, menus) returns earlier
      and demand.needs(kept, others) returns later
      and bases.users_first(lines) returns order
      and bases.users_first(kept) returns kept_order {
    prove menus == menus[..at] + [menus[at]] + menus[at + 1..]
    prove every line in lines {
      demand.for_guests(line, menus) == demand.for_guests(line, others)
    }

    prove demand.is_worked_out(earlier, lines, others)
    none_is_wanted(menus[at].id, lines, others, going, earlier, order, order.size)
    prove every need in earlier {
      not is_among(need.line, going) or need.tally().planned() == 0
    }

    rest = earlier.filter(need => not is_among(need.line, going))
    rest_is_worked_out(lines, others, going, earlier)
    demand.has_one_answer(kept, others, later, rest, kept_order, kept_order.size)
    prove every i in 0..kept.size { identical(later[i], rest[i]) }
  }
}

// No portions are wanted of one that's going, among the first `done` in the order.
proof fn none_is_wanted(
  menu_id: Str,
  lines: [Line],
  others: [Menu],
  going: [Line],
  list: [Need],
  order: [u32],
  done: Size,
) {
  require bases.is_in_order(order, lines)
    and demand.is_worked_out(list, lines, others)
    and done <= order.size
  require every line in lines {
    if is_among(line, going) {
      line.lost == 0 and is_only_for(line, menu_id, lines, others, going)
    }
  }

  claim every i in 0..done {
    if is_among(lines[order[i]], going) { list[order[i]].portions == 0 }
  }

  if done > 0 {
    none_is_wanted(menu_id, lines, others, going, list, order, done - 1)
    line = lines[order[done - 1]]
    if is_among(line, going) {
      prove demand.for_guests(line, others) == 0
      prove every user in list { not line.goes_into(user.line) or user.tally().planned() == 0 }
      prove demand.for_batches(line, list) == 0
    }
  }
}

// Leaving out lines that have no batches changes no other line's sum.
proof fn rest_is_worked_out(lines: [Line], menus: [Menu], going: [Line], list: [Need]) {
  require demand.is_worked_out(list, lines, menus)
  require every need in list {
    not is_among(need.line, going) or need.tally().planned() == 0
  }

  spec rest = list.filter(need => not is_among(need.line, going))
  claim demand.is_worked_out(rest, lines.filter(line => not is_among(line, going)), menus)

  prove identical(lines, list.map(need => need.line))
  prove identical(lines.filter(line => not is_among(line, going)), rest.map(need => need.line))
  prove every line in lines {
    demand.for_batches(line, rest) == demand.for_batches(line, list)
  } by {
    filter_sum(
      list,
      need => not is_among(need.line, going),
      user => user.tally().planned() * line.portions_for(user.line),
    )
  }

  prove every need in rest { need.portions == demand.wanted(need.line, menus, list) }
  prove every need in rest { need.portions == demand.wanted(need.line, menus, rest) }
}
