// All that a banquet's screen shows. It's one query, so the figures always agree with each other.
import server/backend { Now, User }
import ../share/demand { Line, Menu }
import ./access
import ./banquets { Details }
import ./batches { ListedBatch }
import ./history { ListedEntry }
import ./lists
import ./menus { Counts }
import ./state { Banquet, Batch, State, Status }

pub data Board {
  id: Text,
  details: Details,
  status: Status,
  menus: List<Menu>,
  counts: Counts,
  lines: List<Line>,
  batches: List<ListedBatch>,
  latest_change: ListedEntry?,
  may_plan: Bool,
  may_prepare: Bool,
  may_claim: Bool,
  may_restore: Bool,
  may_copy: Bool,
}

export query get(user: User, db: State, now: Now, id: Text) -> Board {
  // The page does its sums on this banquet's saved counts and its own list.
  claim succeeds == (db.banquets.row(id) is not none)
  claim if succeeds {
    db.banquets.row(id)?.menus == result.menus and identical(result.lines, lists.lines_of(db, id))
  }

  // The coordinator's form starts from those counts too.
  claim if succeeds {
    db.banquets.row(id) is some(saved) and result.counts == menus.counts_of(saved)
  }

  // None of its batches is left out, and nor is a reason to check one.
  claim if succeeds and db.banquets.row(id) is some(saved) {
    every batch_id: Text {
      if db.batches.row(batch_id) is some(batch)
          and db.preparations.row(batch.preparation_id)?.banquet_id == id {
        shows(result.batches, db, batch_id, batch, saved)
      }
    }
  }

  banquet = access.banquet(db, user, id)
  (lines, duties) = (lists.lines_of(db, id), access.duties(user))
  status = banquet.status(now)
  Board {
    id,
    details: Details(banquet),
    status,
    menus: banquet.menus,
    counts: menus.counts_of(banquet),
    batches: lines.flat_map(line => batches_of(db, user, line.id, banquet)),
    lines,
    latest_change: history.latest_count_change(db, id),
    may_plan: status is :open and duties.has(:plan),
    may_prepare: status is :open and duties.has(:prepare),
    may_claim: status is :open and duties.has(:cook),
    may_copy: duties.has(:prepare),
    may_restore: banquet.is_canceled
      and not state.has_passed(banquet.date, now)
      and duties.has(:plan),
  }
}

spec fn shows(listed: [ListedBatch], db: State, id: Str, batch: Batch, banquet: Banquet) -> Bool {
  any shown in listed {
    shown.stage.id == id
      and shown.preparation_id == batch.preparation_id
      and shown.doubt == db.doubt(batch, banquet)
  }
}

fn batches_of(db: State, user: User, preparation_id: Str, banquet: Banquet) -> List<ListedBatch> {
  claim every id: Text {
    if db.batches.row(id) is some(batch) and batch.preparation_id == preparation_id {
      shows(result, db, id, batch, banquet)
    }
  }

  listed = db.batches
    .all_with_key(it => it.preparation, preparation_id)
    .map(row => ListedBatch(db, user, row.key(), row.value(), banquet))

  // The prover needs that in two halves: each batch is listed, and each listing is right.
  prove every id: Text {
    if db.batches.row(id)?.preparation_id == preparation_id {
      any shown in listed { shown.stage.id == id }
    }
  }

  prove every shown in listed {
    db.batches.row(shown.stage.id) is some(batch)
      and shown.preparation_id == batch.preparation_id
      and shown.doubt == db.doubt(batch, banquet)
  }

  listed
}
