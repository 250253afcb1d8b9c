// Counts of things, as they're read out in a kitchen.

pub fn guests(count: Int) -> Text { count.with_noun("guest", "guests") }
