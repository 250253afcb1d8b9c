// Who did what to a banquet, and when.
import server/backend { Tx, User }
import ../share/events { Event }
import ./access
import ./account
import ./state { Entry, State }

pub data ListedEntry { key id: Text, at: Moment, person: Text, event: Event }

// `older` is what to pass as `before` for the following page, if there is one.
pub data Page { entries: List<ListedEntry>, older: Text? }

const page_size = 50

pub fn record(
  edit db: State,
  edit tx: Tx,
  banquet_id: Str,
  take event: Event,
  take cook_id: Text? = none,
) {
  entry = Entry { at: tx.now, user_id: tx.user_id, event, cook_id }
  db.history.insert((banquet_id, tx.new_id()), entry)
}

// People are given their present names.
fn ListedEntry.new(db: State, id: Str, entry: Entry) -> ListedEntry {
  var event = copy entry.event
  if entry.event is :batch(step, preparation, some(_)) and entry.cook_id is some(cook_id) {
    event = :batch(step, preparation, account.name_of(db, cook_id))
  }

  ListedEntry { id, at: entry.at, person: account.name_of(db, entry.user_id), event }
}

// The newest comes first.
export query list(
  user: User,
  db: State,
  banquet_id: Text,
  only_counts: Bool,
  before: Text?,
) -> Page {
  _ = access.banquet(db, user, banquet_id)
  page = db.history
    .all_with_key(it => it.listing, (banquet_id, only_counts))
    .reversed()
    .page(before else "", page_size, (key, entry) => ListedEntry(db, key.1, entry))
  Page { entries: page.items, older: page.next }
}

pub fn latest_count_change(db: State, banquet_id: Str) -> ListedEntry? {
  for row in db.history.all_with_key(it => it.listing, (banquet_id, true)).reversed() {
    return ListedEntry(db, row.key().1, row.value())
  }

  none
}
