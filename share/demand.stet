// Combines the guests of a banquet's menus into the demand for each preparation.
import ./tally { Tally }
import ./values { BatchSize, Guests, Name, Note, PerGuest }

pub data Menu { key id: Text, name: Name, guests: Guests }

pub fn all_guests(menus: [Menu]) -> Int { menus.sum(menu => Int(menu.guests)) }

// `per_guest` has the menus that use it, by id, with the portions that each of their guests gets.
pub data Recipe {
  name: Name,
  note: Note = "",
  batch_size: BatchSize,
  per_guest: Map<Text, PerGuest>,
}

pub fn Recipe.portions_each(self, menu: Menu) -> Int {
  claim if @per_guest.get(menu.id) is some(portions) { result == portions } else { result == 0 }

  @per_guest.get(menu.id) else 0
}

pub fn Recipe.tally(self, menus: [Menu], started: Size) -> Tally {
  claim result.portions == menus.sum(menu => menu.guests * @portions_each(menu))
  claim result.batch_size == @batch_size and result.started == started

  portions = menus.sum(menu => menu.guests * @portions_each(menu))
  Tally { portions, batch_size: @batch_size, started }
}

// One line of the prep list: a preparation, and how many of its batches are claimed or made.
pub data Line { key id: Text, recipe: Recipe, started: Size }

pub fn Line.tally(self, menus: [Menu]) -> Tally {
  claim result.portions == menus.sum(menu => menu.guests * @recipe.portions_each(menu))
  claim result.batch_size == @recipe.batch_size and result.started == @started

  @recipe.tally(menus, @started)
}

// The names of the menus that have guests but no preparations. No number of batches covers those.
pub fn unlisted_menus(menus: [Menu], lines: [Line]) -> List<Text> {
  menus
    .filter(menu => menu.guests > 0 and lines.all(line => line.recipe.portions_each(menu) == 0))
    .map(menu => Text(menu.name))
}

// How many more guests one menu can take, if the other menus stay as they are, before this line
// needs another batch. It's none if the menu doesn't use the preparation.
pub fn Line.room_for(self, menu: Menu, menus: [Menu]) -> Int? {
  portions_each = @recipe.portions_each(menu)
  if portions_each == 0 { return none }
  @tally(menus).spare() / portions_each
}

// The same for the whole list. It's none if the menu uses no preparation at all.
pub fn room_for(menu: Menu, menus: [Menu], lines: [Line]) -> Int? {
  claim every line in lines {
    if line.room_for(menu, menus) is some(room) { result is some(least) and least <= room }
  }

  claim result is none or any line in lines { line.room_for(menu, menus) == result }

  lines.filter_map(line => line.room_for(menu, menus)).min()
}

// Whether `after` is `before` with `extra` more guests on the menu at `at`, and nothing else
// changed.
spec fn adds_guests(before: [Menu], after: [Menu], at: Size, extra: Size) -> Bool {
  at < before.size
    and after.size == before.size
    and after[at].id == before[at].id
    and after[at].guests == before[at].guests + extra
    and every i in 0..before.size { i == at or after[i] == before[i] }
}

proof fn portions_grow(recipe: Recipe, before: [Menu], after: [Menu], at: Size, extra: Size) {
  require adds_guests(before, after, at, extra)
  claim after.sum(menu => menu.guests * recipe.portions_each(menu))
    == before.sum(menu => menu.guests * recipe.portions_each(menu))
      + extra * recipe.portions_each(before[at])

  prove after[..at] == before[..at] and after[at + 1..] == before[at + 1..]
  prove before == before[..at] + [before[at]] + before[at + 1..]
  prove after == after[..at] + [after[at]] + after[at + 1..]
}

spec fn needs_no_more(line: Line, before: [Menu], after: [Menu]) -> Bool {
  line.tally(after).still_needed() == line.tally(before).still_needed()
}

proof fn line_room_is_exact(line: Line, before: [Menu], after: [Menu], at: Size, extra: Size) {
  require adds_guests(before, after, at, extra)
  require line.tally(before) returns _ and line.tally(after) returns _
  require line.tally(before).spare() returns _
  claim needs_no_more(line, before, after)
    == (line.room_for(before[at], before) is not some(room) or extra <= room)

  portions_grow(line.recipe, before, after, at, extra)
  tally.spare_is_exact(line.tally(before), line.tally(after))
}

// More guests on a menu leave the whole list as it is exactly when they fit in its room.
pub proof fn room_is_exact(lines: [Line], before: [Menu], after: [Menu], at: Size, extra: Size) {
  require adds_guests(before, after, at, extra)

  // This only rules out an overflow, which would take billions of menus or batches.
  require every line in lines {
    line.tally(before) returns _
      and line.tally(after) returns _
      and line.tally(before).spare() returns _
  }

  claim if room_for(before[at], before, lines) returns shown {
    (every line in lines { needs_no_more(line, before, after) })
      == (shown is not some(room) or extra <= room)
  }

  prove every line in lines {
    needs_no_more(line, before, after)
      == (line.room_for(before[at], before) is not some(room) or extra <= room)
  } by {
    line_room_is_exact(line, before, after, at, extra)
  }
}
