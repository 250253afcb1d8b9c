// All that a banquet's screen shows. It's one query, so the figures always agree with each other.
import server/backend { User }
import ../share/demand { Menu }
import ./access
import ./banquets { Details }
import ./menus { Counts }
import ./state { State }

pub data Board { id: Text, details: Details, menus: List<Menu>, counts: Counts, may_plan: Bool }

export query get(user: User, db: State, id: Text) -> Board {
  banquet = access.banquet(db, user, id)
  Board {
    id,
    details: Details(banquet),
    menus: banquet.menus,
    counts: menus.counts_of(banquet),
    may_plan: access.duties(user).has(:plan),
  }
}
