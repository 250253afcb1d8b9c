// The lists of banquets: those that are coming up, and the rest.
import server/backend { Now, User }
import ../share/demand
import ./access
import ./banquets { Details }
import ./lists
import ./state { Banquet, State }

// `unlisted_menus` names those that have guests but no preparations.
pub data Upcoming {
  key id: Text,
  details: Details,
  guests: Int,
  preparations: Int,
  unlisted_menus: List<Text>,
  still_needed: Int,
  started: Int,
  to_check: Int,
}

pub data Earlier { key id: Text, details: Details, guests: Int, is_canceled: Bool }

// The soonest comes first.
export query upcoming(user: User, db: State, now: Now) -> List<Upcoming> {
  var listed = List<Upcoming>()
  for id, banquet in access.banquets(db, user) {
    if banquet.status(now) is :open { listed.push(summarize(db, id, banquet)) }
  }

  listed.sorted_by(it => it.details.date)
}

// The banquets that are over or canceled.
export query earlier(user: User, db: State, now: Now) -> List<Earlier> {
  var listed = List<Earlier>()
  for id, banquet in access.banquets(db, user) {
    if banquet.status(now) is :open { continue }
    guests = demand.all_guests(banquet.menus)
    listed.push(Earlier { id, details: Details(banquet), guests, is_canceled: banquet.is_canceled })
  }

  listed
}

fn summarize(db: State, id: Str, banquet: Banquet) -> Upcoming {
  // The list is told of no batches to check only if the banquet has none.
  claim if result.to_check == 0 {
    every batch_id: Text {
      if db.batches.row(batch_id) is some(batch)
          and db.preparations.row(batch.preparation_id)?.banquet_id == id {
        db.doubt(batch, banquet) is none
      }
    }
  }

  lines = lists.lines_of(db, id)
  Upcoming {
    id,
    details: Details(banquet),
    guests: demand.all_guests(banquet.menus),
    preparations: lines.size,
    unlisted_menus: demand.unlisted_menus(banquet.menus, lines),
    still_needed: demand.needs(lines, banquet.menus).sum(need => need.tally().still_needed()),
    started: lines.sum(line => line.started),
    to_check: lines.sum(line => db.to_check(line.id, banquet)),
  }
}
