// The list of banquets, and adding one to it.
import time
import server/backend { Tx, User }
import ../share/values { Name, Note }
import ./access
import ./history
import ./state { Banquet, State }

pub data Details { name: Name, date: time.Date, note: Note = "" }
pub data Summary { key id: Text, details: Details }

pub fn Details.new(banquet: Banquet) -> Details {
  Details { name: banquet.name, date: banquet.date, note: banquet.note }
}

// The soonest comes first.
export query list(user: User, db: State) -> List<Summary> {
  access.banquets(db, user)
    .map((id, banquet) => Summary { id, details: Details(banquet) })
    .sorted_by(summary => summary.details.date)
}

// Returns the new banquet's id.
export mutation add(user: User, edit db: State, edit tx: Tx, details: Details) -> Text {
  access.permit(user, :plan)
  Details { name, date, note } = details
  id = tx.new_id()
  db.banquets.insert(id, Banquet { name, date, note })
  history.record(edit db, edit tx, id, :banquet_added)
  id
}
