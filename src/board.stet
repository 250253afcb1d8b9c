// All that a banquet's screen shows. It's one query, so the figures always agree with each other.
import server/backend { User }
import ../share/demand { Line, Menu }
import ./access
import ./banquets { Details }
import ./menus { Counts }
import ./preparations
import ./state { State }

pub data Board {
  id: Text,
  details: Details,
  menus: List<Menu>,
  counts: Counts,
  lines: List<Line>,
  may_plan: Bool,
  may_prepare: Bool,
}

export query get(user: User, db: State, id: Text) -> Board {
  banquet = access.banquet(db, user, id)
  Board {
    id,
    details: Details(banquet),
    menus: banquet.menus,
    counts: menus.counts_of(banquet),
    lines: preparations.lines_of(db, id),
    may_plan: access.duties(user).has(:plan),
    may_prepare: access.duties(user).has(:prepare),
  }
}
