// Combines the guests of a banquet's menus, and the batches that use each base, into the demand for
// each preparation.
import ./bases
import ./tally { Tally }
import ./values { BatchSize, Guests, Name, Note, PerBatch, PerGuest }

pub data Menu { key id: Text, name: Name, guests: Guests }

pub fn all_guests(menus: [Menu]) -> Int { menus.sum(menu => Int(menu.guests)) }

// `per_guest` has the menus that use it, by id, with the portions that each of their guests gets.
// `per_batch` has the preparations that use it, by id, with the portions that one of their batches
// takes. Either may name one that has gone, which counts for nothing.
pub data Recipe {
  name: Name,
  note: Note = "",
  batch_size: BatchSize,
  per_guest: Map<Text, PerGuest>,
  per_batch: Map<Text, PerBatch> = Map(),
}

pub fn Recipe.portions_each(self, menu: Menu) -> Int {
  claim if @per_guest.get(menu.id) is some(portions) { result == portions } else { result == 0 }

  @per_guest.get(menu.id) else 0
}

// One line of the prep list: a preparation, and how many of its batches are claimed or made.
// `lost` is its portions that went into batches which were then thrown out.
pub data Line { key id: Text, recipe: Recipe, started: Size, lost: Size = 0 }

pub fn Line.goes_into(self, user: Line) -> Bool { @recipe.per_batch.has(user.id) }

// The portions of this line that one of the other's batches takes.
pub fn Line.portions_for(self, user: Line) -> Int {
  claim if @recipe.per_batch.get(user.id) is some(taken) { result == taken } else { result == 0 }

  @recipe.per_batch.get(user.id) else 0
}

// A line, and all the portions that are wanted of it.
pub data Need { line: Line, portions: Size }

pub fn Need.tally(self) -> Tally {
  claim result.portions == @portions
  claim result.batch_size == @line.recipe.batch_size and result.started == @line.started

  Tally { portions: @portions, batch_size: @line.recipe.batch_size, started: @line.started }
}

// Works out a whole list at once, since a base's portions depend on the other lines.
pub fn needs(lines: [Line], menus: [Menu]) -> List<Need> {
  try_needs(lines, menus) else panic("a list that has a loop, or is too large, is never saved")
}

// It's none if the list has a loop, or a figure overflows.
pub fn try_needs(lines: [Line], menus: [Menu]) -> List<Need>? {
  order = bases.users_first(lines) catch _ { return none }
  var found = lines.map(line => Need { line, portions: 0 })
  for at in order {
    found[at].portions = try Size.of(portions_wanted(lines[at], menus, found))
  }

  found
}

// `users` has to be right for the preparations that use this one.
fn portions_wanted(line: Line, menus: [Menu], users: [Need]) -> i128 {
  own = menus.sum(menu => menu.guests * line.recipe.portions_each(menu)) + line.lost
  if line.recipe.per_batch.is_empty() { return own }
  own + users.sum(user => i128(user.tally().planned()) * line.portions_for(user.line))
}

// The names of the menus that have guests but no preparations. No number of batches covers those.
pub fn unlisted_menus(menus: [Menu], lines: [Line]) -> List<Text> {
  menus
    .filter(menu => menu.guests > 0 and lines.all(line => line.recipe.portions_each(menu) == 0))
    .map(menu => Text(menu.name))
}

// How many more guests one menu can take, if the other menus stay as they are, before this line
// needs another batch. It's none if the menu doesn't use the preparation.
pub fn Need.room_for(self, menu: Menu) -> Int? {
  portions_each = @line.recipe.portions_each(menu)
  if portions_each == 0 { return none }
  @tally().spare() / portions_each
}

// The same for the whole list. It's none if the menu uses no preparation at all. A base only limits
// its own menus, since its other portions stay as they are until some line needs another batch.
pub fn room_for(menu: Menu, list: [Need]) -> Int? {
  claim every need in list {
    if need.room_for(menu) is some(room) { result is some(least) and least <= room }
  }

  claim result is none or any need in list { need.room_for(menu) == result }

  list.filter_map(need => need.room_for(menu)).min()
}

// Whether `after` is `before` with `extra` more guests on the menu at `at`, and nothing else
// changed.
spec fn adds_guests(before: [Menu], after: [Menu], at: Size, extra: Size) -> Bool {
  at < before.size
    and after.size == before.size
    and after[at].id == before[at].id
    and after[at].guests == before[at].guests + extra
    and every i in 0..before.size { i == at or after[i] == before[i] }
}

pub proof fn portions_grow(recipe: Recipe, before: [Menu], after: [Menu], at: Size, extra: Size) {
  require adds_guests(before, after, at, extra)
  claim after.sum(menu => menu.guests * recipe.portions_each(menu))
    == before.sum(menu => menu.guests * recipe.portions_each(menu))
      + extra * recipe.portions_each(before[at])

  prove after[..at] == before[..at] and after[at + 1..] == before[at + 1..]
  prove before == before[..at] + [before[at]] + before[at + 1..]
  prove after == after[..at] + [after[at]] + after[at + 1..]
}

// More guests on a menu leave the whole list as it is exactly when they fit in its room.
pub proof fn room_is_exact(lines: [Line], before: [Menu], after: [Menu], at: Size, extra: Size) {
  require adds_guests(before, after, at, extra)
  claim if needs(lines, before) returns earlier
      and needs(lines, after) returns later
      and room_for(before[at], earlier) returns shown {
    (every i in 0..lines.size {
      later[i].tally().still_needed() == earlier[i].tally().still_needed()
    }) == (shown is not some(room) or extra <= room)
  }
}
