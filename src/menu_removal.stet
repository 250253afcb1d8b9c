// Which preparations were only there for a menu, and so can go with it.
import ../share/bases
import ../share/demand { Line, Menu }

// They're in the list's order. One that has batches has to stay, and so its bases stay too.
pub fn only_for(menu_id: Str, lines: [Line], menus: [Menu]) -> List<Line> {
  order = bases.users_first(lines) catch _ { panic("a list that has a loop is never saved") }
  var is_going = List.filled(lines.size, false)
  for at in order {
    is_going[at] = can_go(lines[at], menu_id, lines, menus, is_going)
  }

  var going = List<Line>()
  for at, line in lines {
    if is_going[at] { going.push(line) }
  }

  going
}

// `is_going` has to be right for the preparations that use this one.
fn can_go(line: Line, menu_id: Str, lines: [Line], menus: [Menu], is_going: [Bool]) -> Bool {
  if line.started > 0 { return false }
  if menus.any(menu => menu.id != menu_id and line.recipe.per_guest.has(menu.id)) { return false }

  var is_used = line.recipe.per_guest.has(menu_id)
  for at, user in lines {
    if not line.goes_into(user) { continue }
    if not is_going[at] { return false }
    is_used = true
  }

  is_used
}
