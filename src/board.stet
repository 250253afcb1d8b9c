// All that a banquet's screen shows. It's one query, so the figures always agree with each other.
import server/backend { User }
import ../share/demand { Line, Menu }
import ./access
import ./banquets { Details }
import ./batches { ListedBatch }
import ./history { ListedEntry }
import ./menus { Counts }
import ./preparations
import ./state { State }

pub data Board {
  id: Text,
  details: Details,
  menus: List<Menu>,
  counts: Counts,
  lines: List<Line>,
  batches: List<ListedBatch>,
  latest_change: ListedEntry?,
  may_plan: Bool,
  may_prepare: Bool,
  may_claim: Bool,
}

export query get(user: User, db: State, id: Text) -> Board {
  banquet = access.banquet(db, user, id)
  (lines, duties) = (preparations.lines_of(db, id), access.duties(user))
  Board {
    id,
    details: Details(banquet),
    menus: banquet.menus,
    counts: menus.counts_of(banquet),
    batches: lines.flat_map(line => batches_of(db, user, line.id)),
    lines,
    latest_change: history.latest_count_change(db, id),
    may_plan: duties.has(:plan),
    may_prepare: duties.has(:prepare),
    may_claim: duties.has(:cook),
  }
}

fn batches_of(db: State, user: User, preparation_id: Str) -> List<ListedBatch> {
  db.batches
    .all_with_key(it => it.preparation, preparation_id)
    .map(row => ListedBatch(db, user, row.key(), row.value()))
}
