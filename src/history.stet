// Who did what to a banquet, and when.
import server/backend { Tx, User }
import ../share/events { Event }
import ./access
import ./account
import ./state { Entry, State }

pub data ListedEntry { key id: Text, at: Moment, person: Text, event: Event }

// `older` is what to pass as `before` for the following page, if there is one.
pub data Page { entries: List<ListedEntry>, older: Text? }

const page_size = 50

pub fn record(
  edit db: State,
  edit tx: Tx,
  banquet_id: Str,
  take event: Event,
  take cook_id: Text? = none,
) {
  entry = Entry { at: tx.now, user_id: tx.user_id, event, cook_id }
  db.history.insert((banquet_id, tx.new_id()), entry)
}

// People are given their present names.
fn ListedEntry.new(db: State, id: Str, entry: Entry) -> ListedEntry {
  var event = copy entry.event
  if entry.event is :batch(step, preparation, some(_)) and entry.cook_id is some(cook_id) {
    event = :batch(step, preparation, account.name_of(db, cook_id))
  }

  ListedEntry { id, at: entry.at, person: account.name_of(db, entry.user_id), event }
}

// The newest comes first.
export query list(
  user: User,
  db: State,
  banquet_id: Text,
  only_counts: Bool,
  before: Text?,
) -> Page {
  _ = access.banquet(db, user, banquet_id)
  page = db.history
    .all_with_key(it => it.listing, (banquet_id, only_counts))
    .reversed()
    .page(before else "", page_size, (key, entry) => ListedEntry(db, key.1, entry))
  Page { entries: page.items, older: page.next }
}

pub fn latest_count_change(db: State, banquet_id: Str) -> ListedEntry? {
  for row in db.history.all_with_key(it => it.listing, (banquet_id, true)).reversed() {
    return ListedEntry(db, row.key().1, row.value())
  }

  none
}

// ## For claims about what a change adds to the history

// Whether the banquet's history has gained an entry for this event.
pub spec fn tells(before: State, after: State, banquet_id: Str, event: Event) -> Bool {
  any id: Text {
    before.history.row((banquet_id, id)) is none
      and after.history.row((banquet_id, id))?.event == event
  }
}

pub spec fn only_adds_entries(before: State, after: State, banquet_id: Str) -> Bool {
  after.history.count_in(:under(banquet_id)) >= before.history.count_in(:under(banquet_id))
    and every id: Text {
      before.history.row((banquet_id, id)) is none
        or identical(after.history.row((banquet_id, id)), before.history.row((banquet_id, id)))
    }
}

// What each of two changes in a row adds is still there after both.
pub proof fn entries_add_up(first: State, second: State, third: State, banquet_id: Str) {
  require only_adds_entries(first, second, banquet_id)
    and only_adds_entries(second, third, banquet_id)
  claim only_adds_entries(first, third, banquet_id)
  claim every event: Event {
    if tells(first, second, banquet_id, event) or tells(second, third, banquet_id, event) {
      tells(first, third, banquet_id, event)
    }
  }
}
