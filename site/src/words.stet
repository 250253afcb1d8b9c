// Counts of things, as they're read out in a kitchen.

pub fn guests(count: Int) -> Text { count.with_noun("guest", "guests") }

pub fn portions(count: Int) -> Text { count.with_noun("portion", "portions") }
pub fn batches(count: Int) -> Text { count.with_noun("batch", "batches") }

pub fn room(count: Int) -> Text {
  if count == 0 { return "No room for another guest" }
  "Room for {count.with_noun("more guest", "more guests")}"
}
