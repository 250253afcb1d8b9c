// Who did what to a banquet, and when.
import server/backend { Tx, User }
import ../share/events { Event }
import ./access
import ./account
import ./state { Entry, State }

pub data ListedEntry { key id: Text, at: Moment, person: Text, event: Event }

// `older` is what to pass as `before` for the following page, if there is one.
pub data Page { entries: List<ListedEntry>, older: Text? }

const page_size = 50

pub fn record(edit db: State, edit tx: Tx, banquet_id: Str, take event: Event) {
  db.history.insert((banquet_id, tx.new_id()), Entry { at: tx.now, user_id: tx.user_id, event })
}

fn ListedEntry.new(db: State, id: Str, entry: Entry) -> ListedEntry {
  ListedEntry { id, at: entry.at, person: account.name_of(db, entry.user_id), event: entry.event }
}

// The newest comes first.
export query list(
  user: User,
  db: State,
  banquet_id: Text,
  only_counts: Bool,
  before: Text?,
) -> Page {
  _ = access.banquet(db, user, banquet_id)
  page = db.history
    .all_with_key(it => it.listing, (banquet_id, only_counts))
    .reversed()
    .page(before else "", page_size, (key, entry) => ListedEntry(db, key.1, entry))
  Page { entries: page.items, older: page.next }
}

pub fn latest_count_change(db: State, banquet_id: Str) -> ListedEntry? {
  for row in db.history.all_with_key(it => it.listing, (banquet_id, true)).reversed() {
    return ListedEntry(db, row.key().1, row.value())
  }

  none
}
