// Spaces, soft hyphens, joiners and marks of direction, which come along with pasted text.
pub table Unseen   | text: Str {
  space            | " "
  tab              | "\t"
  no_break_space   | "\u{a0}"
  soft_hyphen      | "\u{ad}"
  zero_width_space | "\u{200b}"
  joiner           | "\u{200d}"
  left_to_right    | "\u{200e}"
  embedding        | "\u{202a}"
  word_joiner      | "\u{2060}"
  wide_space       | "\u{3000}"
  byte_order_mark  | "\u{feff}"
}

test "only what can be seen makes a name different" (start: Text, unseen: Unseen, end: Text) {
  expect name_key("{start}{unseen.text}{end}") == name_key("{start}{end}")
  expect name_key("{start}2{end}") != name_key("{start}{end}")
}
