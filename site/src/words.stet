// Phrases that several screens use.
import locale
import ../../src/banquets { Details }

pub fn guests(count: Int) -> Text { count.with_noun("guest", "guests") }

pub fn portions(count: Int) -> Text { count.with_noun("portion", "portions") }
pub fn batches(count: Int) -> Text { count.with_noun("batch", "batches") }
pub fn lost(count: Int) -> Text { count.with_noun("lost portion", "lost portions") }
pub fn to_check(count: Int) -> Text { "{batches(count)} to check" }

pub fn room(count: Int) -> Text {
  if count == 0 { return "No room for another guest" }
  "Room for {count.with_noun("more guest", "more guests")}"
}

pub fn nothing_listed(menus: [Text]) -> Text { "Nothing is listed for {locale.list(menus)}." }

// The line under a banquet's name.
pub fn occasion(details: Details, guest_count: Int) -> Text {
  when = "{locale.date(details.date, :full)} · {guests(guest_count)}"
  if details.note.is_blank() { when } else { "{when} · {details.note}" }
}
