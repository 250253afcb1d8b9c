// The sentences on a preparation's card, and in its form.
import locale
import ../../share/demand { Line, Menu, Need }
import ../../share/tally { Tally }
import ./words

// Shows the sum, as in "Beef 50 × 2 + Fish 22 + Jus 3 batches × 15 + 15 lost".
pub fn sources(line: Line, menus: [Menu], users: [Need]) -> Text {
  var terms = menus.filter_map(menu => match line.recipe.portions_each(menu) {
    0 => none
    1 => some("{menu.name} {menu.guests.with_commas()}")
    portions => some("{menu.name} {menu.guests.with_commas()} × {portions}")
  })

  for user in users {
    (batches, portions) = (user.tally().planned(), line.portions_for(user.line))
    terms.push("{user.line.recipe.name} {words.batches(batches)} × {portions.with_commas()}")
  }

  if line.lost > 0 { terms.push("{line.lost.with_commas()} lost") }
  if terms.is_empty() { "No menu uses this any more." } else { terms.join(" + ") }
}

// It's none if the preparation has no bases.
pub fn takes(line: Line, lines: [Line]) -> Text? {
  amounts = lines
    .filter(base => base.goes_into(line))
    .map(base => "{words.portions(base.portions_for(line))} of {base.recipe.name}")
  if amounts.is_empty() { none } else { "Each batch takes {locale.list(amounts)}" }
}

pub fn surplus(tally: Tally) -> Text {
  portions = "Surplus of {words.portions(tally.surplus())}"
  if tally.surplus_batches() == 0 { return portions }
  "{portions}, with {tally.surplus_batches().with_noun("whole batch", "whole batches")} to spare"
}

// Gives the room that every menu has, and then any menus that have more, since their guests get
// fewer portions. It's none if no menu uses the preparation.
pub fn room(need: Need, menus: [Menu]) -> Text? {
  least = try menus.filter_map(menu => need.room_for(menu)).min()
  var text = words.room(least)
  for menu in menus {
    if need.room_for(menu) is some(more) and more > least {
      text.add(", or {more.with_commas()} on {menu.name}")
    }
  }

  text
}

pub fn renaming(batches: Int, before: Str, after: Str) -> Text {
  if batches == 1 {
    return "1 batch was started as {before}. Count it as {after}?"
  }

  "{words.batches(batches)} were started as {before}. Count them as {after}?"
}
