// A banquet's menus, and how many guests want each.
import calls { Edit, Seen }
import server/backend { Now, Tx, User }
import ../share/demand { Menu }
import ../share/effects
import ../share/events { CountChange, MenuChange }
import ../share/limit
import ../share/spelling
import ../share/values { Guests, Name, Note }
import ./access
import ./history { tells }
import ./lists
import ./menu_removal { Going, are_taken_off, going_with, is_used }
import ./roles
import ./state { Banquet, State }

pub data Count { key menu_id: Text, guests: Guests }

// Every menu's count is saved at once. If guests moved from one menu to another in two steps, a
// cook could claim a batch that was only needed in between.
pub data Counts { menus: List<Count> }

pub fn counts_of(banquet: Banquet) -> Counts {
  // The claims of `set_counts` use this to say what the present counts are.
  claim result.menus.size == banquet.menus.size and every i, menu in banquet.menus {
    result.menus[i].menu_id == menu.id and result.menus[i].guests == menu.guests
  }

  Counts { menus: banquet.menus.map(menu => Count { menu_id: menu.id, guests: menu.guests }) }
}

export mutation set_counts(
  user: User,
  edit db: State,
  edit tx: Tx,
  banquet_id: Text,
  counts: Edit<Counts>,
  reason: Note = "",
) -> Counts {
  // It takes a count for each menu of an open banquet, typed over the counts as they still are,
  // unless the bases would make too much of them.
  claim succeeds
    == (roles.with_rank(user.role) is not :cook
      and (old db).banquets.row(banquet_id) is some(earlier)
      and not earlier.is_canceled
      and not state.has_passed(earlier.date, tx.now)
      and counts.over(counts_of(earlier)) returns typed
      and typed.menus.map(count => count.menu_id) == earlier.menus.map(menu => menu.id)
      and with_counts(earlier.menus, typed) returns counted
      and limit.fits(lists.lines_of(old db, banquet_id), counted))

  claim if succeeds {
    (old db).banquets.row(banquet_id) is some(earlier)
      and db.banquets.row(banquet_id) is some(saved)
      and counts.over(counts_of(earlier)) returns typed
      and has_counts(saved.menus, earlier.menus, typed)
      and (saved.menus == earlier.menus
        or tells_effects(old db, db, banquet_id, earlier.menus, saved.menus))
  }

  banquet = access.banquet_to_change(db, user, tx.now, banquet_id, :plan)
  typed = counts.over(counts_of(banquet))
  menus = with_counts(banquet.menus, typed)
  lines = lists.lines_of(db, banquet_id)
  if not limit.fits(lines, menus) { fail calls.invalid(limit.refusal()) }
  if menus == banquet.menus { return typed }

  change = CountChange {
    menus: differences(banquet.menus, menus),
    effects: effects.of_change(lines, banquet.menus, menus),
    reason,
  }

  db.banquets.put(banquet_id, Banquet { ..banquet, menus })
  history.record(edit db, edit tx, banquet_id, :counts_changed(change))
  typed
}

// Whether `saved` is `earlier` with the counts that were typed, and nothing else changed.
spec fn has_counts(saved: [Menu], earlier: [Menu], typed: Counts) -> Bool {
  saved.size == earlier.size and typed.menus.size == saved.size and every i, count in typed.menus {
    saved[i].id == count.menu_id and saved[i] == Menu { ..earlier[i], guests: count.guests }
  }
}

// Whether a new entry gives the cooks this change's effects on this banquet's list.
spec fn tells_effects(
  before: State,
  after: State,
  banquet_id: Str,
  earlier: [Menu],
  saved: [Menu],
) -> Bool {
  any id: Text {
    before.history.row((banquet_id, id)) is none
      and after.history.row((banquet_id, id))?.event is some(:counts_changed(change))
      and change.effects == effects.of_change(lists.lines_of(before, banquet_id), earlier, saved)
  }
}

fn with_counts(menus: [Menu], counts: Counts) -> List<Menu> {
  if counts.menus.map(count => count.menu_id) != menus.map(menu => menu.id) {
    fail calls.invalid("Give one count for each of the banquet's menus.")
  }

  List.filled_by(menus.size, i => Menu { ..menus[i], guests: counts.menus[i].guests })
}

fn differences(before: [Menu], after: [Menu]) -> List<MenuChange> {
  changes = List.filled_by(before.size, i => {
    MenuChange { menu: before[i].name, before: before[i].guests, after: after[i].guests }
  })

  changes.filter(change => change.before != change.after)
}

export mutation add(
  user: User,
  edit db: State,
  edit tx: Tx,
  banquet_id: Text,
  name: Name,
  guests: Guests,
) {
  var banquet = access.banquet_to_change(db, user, tx.now, banquet_id, :plan)
  menu = Menu { id: tx.new_id(), name, guests }
  check_name_is_free(banquet, menu)
  banquet.menus.push(menu)
  db.banquets.put(banquet_id, banquet)
  history.record(edit db, edit tx, banquet_id, :menu_added(name, guests))
}

export mutation rename(
  user: User,
  edit db: State,
  edit tx: Tx,
  banquet_id: Text,
  menu_id: Text,
  name: Edit<Name>,
) -> Name {
  var banquet = access.banquet_to_change(db, user, tx.now, banquet_id, :plan)
  at = position_of(banquet, menu_id)
  old_name = copy banquet.menus[at].name
  new_name = name.over(old_name)
  if new_name == old_name { return new_name }

  banquet.menus[at].name = new_name
  check_name_is_free(banquet, banquet.menus[at])
  db.banquets.put(banquet_id, banquet)
  history.record(edit db, edit tx, banquet_id, :menu_renamed(old_name, new_name))
  new_name
}

// What the chef has to agree to take off the list, before this menu can be removed.
export query preparations_to_agree(
  user: User,
  db: State,
  now: Now,
  banquet_id: Text,
  menu_id: Text,
) -> List<Going> {
  banquet = access.banquet_to_change(db, user, now, banquet_id, :plan)
  going_with(db, user, banquet_id, banquet.menus, position_of(banquet, menu_id))
}

// `agreed` is what the chef has agreed to take off the list with it.
export mutation remove(
  user: User,
  edit db: State,
  edit tx: Tx,
  banquet_id: Text,
  seen: Seen<Menu>,
  agreed: List<Going> = [],
) {
  // It takes a menu that has no guests, as they saw it, if they agreed to just what would go.
  claim succeeds
    == (roles.with_rank(user.role) is not :cook
      and (old db).banquets.row(banquet_id) is some(earlier)
      and earlier.status(tx.now) is :open
      and earlier.menus.find_where(it => it.id == seen.value.id) is some(i)
      and earlier.menus[i] == seen.value
      and seen.value.guests == 0
      and agreed == going_with(old db, user, banquet_id, earlier.menus, i))

  // The menu goes, and so do just the preparations that were named. The others stay as they are.
  claim if succeeds {
    (old db).banquets.row(banquet_id) is some(earlier)
      and db.banquets.row(banquet_id) is some(saved)
      and any i in 0..earlier.menus.size {
        earlier.menus[i] == seen.value
          and saved.menus == earlier.menus[..i] + earlier.menus[i + 1..]
      }
  }

  claim if succeeds { are_taken_off(old db, db, agreed) }
  claim identical(db.batches, old db.batches) and identical(db.lost, old db.lost)
  claim if succeeds {
    every going in agreed {
      (old db).preparations.row(going.id)?.recipe.name == going.name
    }
  }

  // Nothing is taken off that's still used, or that's on another banquet's list.
  claim if succeeds {
    every id: Text {
      if (old db).preparations.row(id) is some(gone) and db.preparations.row(id) is none {
        gone.banquet_id == banquet_id and not is_used(db, gone)
      }
    }
  }

  // Nor is one that nothing used beforehand, and a chef leaves no other unused unless it has
  // batches.
  claim if succeeds {
    every id: Text {
      if (old db).preparations.row(id) is some(row) and row.banquet_id == banquet_id {
        (db.preparations.row(id) is none)
          == (roles.with_rank(user.role) is :chef
            and (old db).started(id) == 0
            and is_used(old db, row)
            and not is_used(db, row))
      }
    }
  }

  // The history has the menu and each of them.
  claim if succeeds {
    tells(old db, db, banquet_id, :menu_removed(seen.value.name)) and every going in agreed {
      tells(old db, db, banquet_id, :preparation_removed(going.name))
    }
  }

  var banquet = access.banquet_to_change(db, user, tx.now, banquet_id, :plan)
  at = position_of(banquet, seen.value.id)
  menu = copy banquet.menus[at]
  seen.check_unchanged(menu)
  if menu.guests > 0 {
    fail calls.invalid("{menu.name} still has guests. Save its count as 0 first.")
  }

  if agreed != going_with(db, user, banquet_id, banquet.menus, at) {
    fail calls.invalid(
      "What would go with {menu.name} has just changed, so nothing was removed. Try again."
    )
  }

  _ = banquet.menus.remove(at)
  db.banquets.put(banquet_id, banquet)
  history.record(edit db, edit tx, banquet_id, :menu_removed(menu.name))
  spec midway = db
  prove tells(old db, midway, banquet_id, :menu_removed(seen.value.name))
  menu_removal.take_off(edit db, edit tx, banquet_id, agreed)
  proof history.entries_add_up(old db, midway, db, banquet_id)
}

fn position_of(banquet: Banquet, menu_id: Str) -> Size {
  banquet.menus.find_where(menu => menu.id == menu_id)
    else fail calls.not_found("That menu has been removed.")
}

fn check_name_is_free(banquet: Banquet, menu: Menu) {
  name_key = spelling.name_key(menu.name)
  if banquet.menus.any(other => other.id != menu.id and spelling.name_key(other.name) == name_key) {
    fail calls.invalid("This banquet already has a menu with that name.", field: "name")
  }
}
