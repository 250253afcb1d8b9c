// A banquet's menus, and how many guests want each.
import calls { Edit, Seen }
import unicode
import server/backend { Tx, User }
import ../share/demand { Menu }
import ../share/values { Guests, Name }
import ./access
import ./state { Banquet, State }

pub data Count { key menu_id: Text, guests: Guests }

// Every menu's count is saved at once. If guests moved from one menu to another in two steps, a
// cook could claim a batch that was only needed in between.
pub data Counts { menus: List<Count> }

pub fn counts_of(banquet: Banquet) -> Counts {
  Counts { menus: banquet.menus.map(menu => Count { menu_id: menu.id, guests: menu.guests }) }
}

export mutation set_counts(
  user: User,
  edit db: State,
  banquet_id: Text,
  counts: Edit<Counts>,
) -> Counts {
  var banquet = access.banquet_to_change(db, user, banquet_id, :plan)
  typed = counts.over(counts_of(banquet))
  if typed.menus.map(count => count.menu_id) != banquet.menus.map(menu => menu.id) {
    fail calls.invalid("Give one count for each of the banquet's menus.")
  }

  for i, count in typed.menus { banquet.menus[i].guests = count.guests }
  db.banquets.put(banquet_id, banquet)
  typed
}

export mutation add(
  user: User,
  edit db: State,
  edit tx: Tx,
  banquet_id: Text,
  name: Name,
  guests: Guests,
) {
  var banquet = access.banquet_to_change(db, user, banquet_id, :plan)
  menu = Menu { id: tx.new_id(), name, guests }
  check_name_is_free(banquet, menu)
  banquet.menus.push(menu)
  db.banquets.put(banquet_id, banquet)
}

export mutation rename(
  user: User,
  edit db: State,
  banquet_id: Text,
  menu_id: Text,
  name: Edit<Name>,
) -> Name {
  var banquet = access.banquet_to_change(db, user, banquet_id, :plan)
  at = position_of(banquet, menu_id)
  new_name = name.over(banquet.menus[at].name)
  banquet.menus[at].name = new_name
  check_name_is_free(banquet, banquet.menus[at])
  db.banquets.put(banquet_id, banquet)
  new_name
}

export mutation remove(user: User, edit db: State, banquet_id: Text, seen: Seen<Menu>) {
  var banquet = access.banquet_to_change(db, user, banquet_id, :plan)
  menu = banquet.menus.remove(position_of(banquet, seen.value.id))
  seen.check_unchanged(menu)
  if menu.guests > 0 {
    fail calls.invalid("{menu.name} still has guests. Save its count as 0 first.")
  }

  db.banquets.put(banquet_id, banquet)
}

fn position_of(banquet: Banquet, menu_id: Str) -> Size {
  banquet.menus.find_where(menu => menu.id == menu_id)
    else fail calls.not_found("That menu has been removed.")
}

fn check_name_is_free(banquet: Banquet, menu: Menu) {
  name_key = unicode.name_key(menu.name)
  if banquet.menus.any(other => other.id != menu.id and unicode.name_key(other.name) == name_key) {
    fail calls.invalid("This banquet already has a menu with that name.", field: "name")
  }
}
