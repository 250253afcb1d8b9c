// What may be typed into each kind of field. A form shows the message that follows each `where`.

pub type Name = Text
  where not it.is_blank() and it.char_count() <= 80, "Enter a name of up to 80 characters."

pub type Note = Text where it.char_count() <= 500, "Keep this to 500 characters."

pub type Guests = Int where 0 <= it <= 100_000, "Enter a number of guests from 0 to 100,000."
pub type BatchSize = Int where 1 <= it <= 100_000, "Enter a number of portions from 1 to 100,000."
pub type PerGuest = Int where 1 <= it <= 100, "Enter a number of portions from 1 to 100."
pub type PerBatch = Int where 1 <= it <= 100_000, "Enter a number of portions from 1 to 100,000."
