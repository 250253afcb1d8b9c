// Adding a banquet, changing its name or date, and canceling it.
import calls { Edit, Seen }
import time
import server/backend { Tx, User }
import ../share/demand { Menu }
import ../share/values { Name, Note }
import ./access
import ./history
import ./state { Banquet, State }

pub data Details { name: Name, date: time.Date, note: Note = "" }

pub fn Details.new(banquet: Banquet) -> Details {
  Details { name: banquet.name, date: banquet.date, note: banquet.note }
}

// Returns the new banquet's id.
export mutation add(user: User, edit db: State, edit tx: Tx, details: Details) -> Text {
  access.permit(user, :plan)
  insert(edit db, edit tx, details, [])
}

pub fn insert(edit db: State, edit tx: Tx, details: Details, menus: [Menu]) -> Text {
  check_date(details.date, tx.now)
  Details { name, date, note } = details
  id = tx.new_id()
  db.banquets.insert(id, Banquet { name, date, note, menus })
  history.record(edit db, edit tx, id, :banquet_added)
  id
}

export mutation update(
  user: User,
  edit db: State,
  edit tx: Tx,
  id: Text,
  change: Edit<Details>,
) -> Details {
  // So the batches still needed stay as they are.
  claim identical(db.batches, old db.batches) and identical(db.preparations, old db.preparations)
  claim every other: Text {
    db.banquets.row(other)?.menus == (old db).banquets.row(other)?.menus
  }

  banquet = access.banquet_to_change(db, user, tx.now, id, :plan)
  details = change.over(Details(banquet))
  if details == Details(banquet) { return details }

  check_date(details.date, tx.now)
  Details { name, date, note } = details
  postponements = banquet.postponements + if date > banquet.date { 1 } else { 0 }
  db.banquets.put(id, Banquet { ..banquet, name, date, note, postponements })
  if name != banquet.name or note != banquet.note {
    history.record(edit db, edit tx, id, :banquet_edited)
  }

  if date != banquet.date {
    history.record(edit db, edit tx, id, :banquet_moved(banquet.date, date))
  }

  details
}

// Cancels a banquet, or takes that back. Its batches stay as they are.
export mutation set_canceled(
  user: User,
  edit db: State,
  edit tx: Tx,
  id: Text,
  seen: Seen<Details>,
  is_canceled: Bool,
) {
  access.permit(user, :plan)
  banquet = access.banquet(db, user, id)
  seen.check_unchanged(Details(banquet))
  if banquet.is_canceled == is_canceled { return }
  if state.has_passed(banquet.date, tx.now) { fail calls.invalid(access.is_over) }

  db.banquets.put(id, Banquet { ..banquet, is_canceled })
  history.record(
    edit db,
    edit tx,
    id,
    if is_canceled { :banquet_canceled } else { :banquet_restored },
  )
}

fn check_date(date: time.Date, now: Moment) {
  if state.has_passed(date, now) { fail calls.invalid("That date has passed.", field: "date") }
}
