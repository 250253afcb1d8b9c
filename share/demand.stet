// Combines the guests of a banquet's menus, and the batches that use each base, into the demand for
// each preparation.
import ./bases
import ./tally { Tally }
import ./values { BatchSize, Guests, Name, Note, PerBatch, PerGuest }

pub data Menu { key id: Text, name: Name, guests: Guests }

pub fn all_guests(menus: [Menu]) -> Int { menus.sum(menu => Int(menu.guests)) }

// `per_guest` has the menus that use it, by id, with the portions that each of their guests gets.
// `per_batch` has the preparations that use it, by id, with the portions that one of their batches
// takes. Either may name one that has gone, which counts for nothing.
pub data Recipe {
  name: Name,
  note: Note = "",
  batch_size: BatchSize,
  per_guest: Map<Text, PerGuest>,
  per_batch: Map<Text, PerBatch> = Map(),
}

pub fn Recipe.portions_each(self, menu: Menu) -> Int {
  claim if @per_guest.get(menu.id) is some(portions) { result == portions } else { result == 0 }

  @per_guest.get(menu.id) else 0
}

// One line of the prep list: a preparation, and how many of its batches are claimed or made.
// `lost` is its portions that went into batches which were then thrown out.
pub data Line { key id: Text, recipe: Recipe, started: Size, lost: Size = 0 }

pub fn Line.goes_into(self, user: Line) -> Bool { @recipe.per_batch.has(user.id) }

// The portions of this line that one of the other's batches takes.
pub fn Line.portions_for(self, user: Line) -> Int {
  claim if @recipe.per_batch.get(user.id) is some(taken) { result == taken } else { result == 0 }

  @recipe.per_batch.get(user.id) else 0
}

// A line, and all the portions that are wanted of it.
pub data Need { line: Line, portions: Size }

pub fn Need.tally(self) -> Tally {
  claim result.portions == @portions
  claim result.batch_size == @line.recipe.batch_size and result.started == @line.started

  Tally { portions: @portions, batch_size: @line.recipe.batch_size, started: @line.started }
}

// Works out a whole list at once, since a base's portions depend on the other lines.
pub fn needs(lines: [Line], menus: [Menu]) -> List<Need> {
  claim is_worked_out(result, lines, menus) and is_least(result, lines, menus)

  // A line's batches, started and still to start, hold enough for its guests, every batch that uses
  // it and what's lost. One fewer to start wouldn't.
  claim every i, line in lines {
    (to_start, portions) = (result[i].tally().still_needed(), wanted(line, menus, result))
    (line.started + to_start) * line.recipe.batch_size >= portions
      and (to_start == 0 or (line.started + to_start - 1) * line.recipe.batch_size < portions)
  }

  try_needs(lines, menus) else panic("a list that has a loop, or is too large, is never saved")
}

// It's none if the list has a loop, or a figure overflows.
pub fn try_needs(lines: [Line], menus: [Menu]) -> List<Need>? {
  claim if result is some(list) {
    is_worked_out(list, lines, menus) and is_least(list, lines, menus)
  }

  claim if result is not none { bases.users_first(lines) returns _ }

  order = bases.users_first(lines) catch _ { return none }
  var found = lines.map(line => Need { line, portions: 0 })
  for done, at in order {
    invariant has_lines(found, lines)
    invariant is_least(found, lines, menus)
    invariant every i in 0..done {
      found[order[i]].portions == wanted(lines[order[i]], menus, found)
    }

    spec earlier = found
    found[at].portions = try Size.of(portions_wanted(lines[at], menus, found))

    // No line that's done goes into this one, so their sums still hold.
    prove every i in 0..done + 1 {
      for_batches(lines[order[i]], found) == for_batches(lines[order[i]], earlier)
    } by {
      users_decide(lines[order[i]], found, earlier)
      users_decide(lines[order[i]], earlier, found)
    }

    prove every other: List<Need> {
      if would_do(other, lines, menus) { has_no_more(found, other) }
    } by {
      if would_do(other, lines, menus) {
        users_decide(lines[at], earlier, other)
        prove found[at].portions <= other[at].tally().planned() * lines[at].recipe.batch_size
        tally.planned_is_least(found[at].tally(), other[at].tally().planned())
        prove found[at].tally().planned() <= other[at].tally().planned()
      }
    }
  }

  found
}

// `users` has to be right for the preparations that use this one.
fn portions_wanted(line: Line, menus: [Menu], users: [Need]) -> i128 {
  claim result == wanted(line, menus, users)

  own = menus.sum(menu => menu.guests * line.recipe.portions_each(menu)) + line.lost
  if line.recipe.per_batch.is_empty() { return own }
  own + users.sum(user => i128(user.tally().planned()) * line.portions_for(user.line))
}

pub spec fn wanted(line: Line, menus: [Menu], list: [Need]) -> Int {
  for_guests(line, menus) + line.lost + for_batches(line, list)
}

pub spec fn for_guests(line: Line, menus: [Menu]) -> Int {
  menus.sum(menu => menu.guests * line.recipe.portions_each(menu))
}

pub spec fn for_batches(line: Line, list: [Need]) -> Int {
  list.sum(user => user.tally().planned() * line.portions_for(user.line))
}

pub spec fn has_lines(list: [Need], lines: [Line]) -> Bool {
  list.size == lines.size and every i, line in lines { identical(list[i].line, line) }
}

pub spec fn is_worked_out(list: [Need], lines: [Line], menus: [Menu]) -> Bool {
  has_lines(list, lines)
    and every i, line in lines { list[i].portions == wanted(line, menus, list) }
}

// Whether the batches of some other list would do for these lines.
pub spec fn would_do(other: [Need], lines: [Line], menus: [Menu]) -> Bool {
  other.size == lines.size and every i, line in lines {
    other[i].line.id == line.id
      and other[i].tally().planned() >= line.started
      and other[i].tally().planned() * line.recipe.batch_size >= wanted(line, menus, other)
  }
}

// No line has a batch that some other list could do without.
pub spec fn is_least(list: [Need], lines: [Line], menus: [Menu]) -> Bool {
  every other: List<Need> {
    if would_do(other, lines, menus) { has_no_more(list, other) }
  }
}

pub spec fn has_no_more(list: [Need], other: [Need]) -> Bool {
  list.size == other.size and every i, need in list {
    need.line.id == other[i].line.id and need.tally().planned() <= other[i].tally().planned()
  }
}

// A base is wanted for no more batches if none of its users has more.
pub proof fn users_decide(base: Line, list: [Need], other: [Need]) {
  require list.size == other.size
  require every i, user in list {
    user.line.id == other[i].line.id
      and (not base.goes_into(user.line) or user.tally().planned() <= other[i].tally().planned())
  }

  claim for_batches(base, list) <= for_batches(base, other)
}

// If each of two lists has no more batches than the other, a base's users take the same of both.
pub proof fn same_batches_take_the_same(base: Line, list: [Need], other: [Need]) {
  require has_no_more(list, other) and has_no_more(other, list)
  claim for_batches(base, list) == for_batches(base, other)

  users_decide(base, list, other)
  users_decide(base, other, list)
}

// A list that has no loop can only be worked out in one way.
pub proof fn has_one_answer(
  lines: [Line],
  menus: [Menu],
  list: [Need],
  other: [Need],
  order: [u32],
  done: Size,
) {
  require bases.is_in_order(order, lines) and done <= order.size
  require is_worked_out(list, lines, menus) and is_worked_out(other, lines, menus)
  claim every i in 0..done { list[order[i]].portions == other[order[i]].portions }

  if done > 0 {
    has_one_answer(lines, menus, list, other, order, done - 1)
    users_decide(lines[order[done - 1]], list, other)
    users_decide(lines[order[done - 1]], other, list)
  }
}

// Claiming a batch that's needed changes nobody's portions.
pub proof fn a_claim_changes_no_portions(lines: [Line], claimed: [Line], menus: [Menu], at: Size) {
  require at < lines.size and claimed.size == lines.size
  require every i, line in lines {
    claimed[i].id == line.id
      and identical(claimed[i].recipe, line.recipe)
      and claimed[i].lost == line.lost
      and claimed[i].started == line.started + Int(i == at)
  }

  claim if needs(lines, menus) returns earlier
      and needs(claimed, menus) returns later
      and earlier[at].tally().still_needed() > 0 {
    every i in 0..lines.size { later[i].portions == earlier[i].portions }
  }

  if needs(lines, menus) returns earlier
      and needs(claimed, menus) returns later
      and earlier[at].tally().still_needed() > 0 {
    prove every i in 0..lines.size {
      wanted(claimed[i], menus, earlier) == wanted(lines[i], menus, earlier)
        and wanted(claimed[i], menus, later) == wanted(lines[i], menus, later)
    }

    prove would_do(earlier, claimed, menus) and would_do(later, lines, menus)
    prove every line in lines { for_batches(line, later) == for_batches(line, earlier) } by {
      same_batches_take_the_same(line, later, earlier)
    }
  }
}

// The names of the menus that have guests but no preparations. No number of batches covers those.
pub fn unlisted_menus(menus: [Menu], lines: [Line]) -> List<Text> {
  menus
    .filter(menu => menu.guests > 0 and lines.all(line => line.recipe.portions_each(menu) == 0))
    .map(menu => Text(menu.name))
}

// How many more guests one menu can take, if the other menus stay as they are, before this line
// needs another batch. It's none if the menu doesn't use the preparation.
pub fn Need.room_for(self, menu: Menu) -> Int? {
  portions_each = @line.recipe.portions_each(menu)
  if portions_each == 0 { return none }
  @tally().spare() / portions_each
}

// The same for the whole list. It's none if the menu uses no preparation at all. A base only limits
// its own menus, since its other portions stay as they are until some line needs another batch.
pub fn room_for(menu: Menu, list: [Need]) -> Int? {
  claim every need in list {
    if need.room_for(menu) is some(room) { result is some(least) and least <= room }
  }

  claim result is none or any need in list { need.room_for(menu) == result }

  list.filter_map(need => need.room_for(menu)).min()
}

// Whether `after` is `before` with `extra` more guests on the menu at `at`, and nothing else
// changed.
spec fn adds_guests(before: [Menu], after: [Menu], at: Size, extra: Size) -> Bool {
  at < before.size
    and after.size == before.size
    and after[at].id == before[at].id
    and after[at].guests == before[at].guests + extra
    and every i in 0..before.size { i == at or after[i] == before[i] }
}

proof fn portions_grow(line: Line, before: [Menu], after: [Menu], at: Size, extra: Size) {
  require adds_guests(before, after, at, extra)
  claim for_guests(line, after)
    == for_guests(line, before) + extra * line.recipe.portions_each(before[at])

  prove after[..at] == before[..at] and after[at + 1..] == before[at + 1..]
  prove before == before[..at] + [before[at]] + before[at + 1..]
  prove after == after[..at] + [after[at]] + after[at + 1..]
}

// Whether a line's batches hold what `extra` more guests on this menu would get.
spec fn holds_more(need: Need, menu: Menu, extra: Size) -> Bool {
  need.portions + extra * need.line.recipe.portions_each(menu)
    <= need.tally().planned() * need.line.recipe.batch_size
}

proof fn line_room_is_exact(need: Need, menu: Menu, extra: Size) {
  claim if need.room_for(menu) returns shown {
    holds_more(need, menu, extra) == (shown is not some(room) or extra <= room)
  }
}

// More guests on a menu leave the whole list as it is exactly when they fit in its room.
pub proof fn room_is_exact(lines: [Line], before: [Menu], after: [Menu], at: Size, extra: Size) {
  require adds_guests(before, after, at, extra)
  claim if needs(lines, before) returns earlier
      and needs(lines, after) returns later
      and room_for(before[at], earlier) returns shown {
    (every i in 0..lines.size {
      later[i].tally().still_needed() == earlier[i].tally().still_needed()
    }) == (shown is not some(room) or extra <= room)
  }

  if needs(lines, before) returns earlier
      and needs(lines, after) returns later
      and room_for(before[at], earlier) returns shown {
    prove every line in lines {
      for_guests(line, after)
        == for_guests(line, before) + extra * line.recipe.portions_each(before[at])
    } by {
      portions_grow(line, before, after, at, extra)
    }

    prove every need in earlier {
      holds_more(need, before[at], extra)
        == (need.room_for(before[at]) is not some(room) or extra <= room)
    } by {
      line_room_is_exact(need, before[at], extra)
    }

    // No line has fewer batches for it.
    prove would_do(later, lines, before)
    if shown is not some(room) or extra <= room {
      prove would_do(earlier, lines, after)
    } else {
      prove every i, line in lines {
        holds_more(earlier[i], before[at], extra)
          or later[i].tally().planned() > earlier[i].tally().planned()
      } by {
        users_decide(line, earlier, later)
      }
    }
  }
}
