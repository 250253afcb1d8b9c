import ./demand { Recipe }
import ./values { PerGuest }

type Few = Int where 0 <= it <= 9
type Portions = Int where 0 <= it <= 3
type Pot = Int where 1 <= it <= 8

// A preparation for three menus. A menu that gets 0 portions doesn't use it.
data Drawn { batch_size: Pot, per_guest: [Portions; 3], started: Few }

fn menus_of(guests: [Few]) -> List<Menu> {
  List.filled_by(guests.size, i => Menu { id: "menu {i}", name: "Menu", guests: guests[i] })
}

fn line_of(number: Int, drawn: Drawn) -> Line {
  var recipe = Recipe { name: "Sauce {number}", batch_size: drawn.batch_size, per_guest: Map() }
  for i, portions in drawn.per_guest {
    if PerGuest.of(portions) is some(used) { recipe.per_guest["menu {i}"] = used }
  }

  Line { id: "{number}", recipe, started: drawn.started }
}

// Serves each guest in turn, and opens a started batch before it asks for a new one.
fn serve(drawn: Drawn, guests: [Few]) -> Figures {
  var unopened: Int = drawn.started, asked_for = 0, in_the_pot = 0
  for i, count in guests {
    for _ in 0..count * drawn.per_guest[i] {
      if in_the_pot == 0 {
        if unopened > 0 { unopened -= 1 } else { asked_for += 1 }
        in_the_pot = drawn.batch_size
      }

      in_the_pot -= 1
    }
  }

  Figures { still_needed: asked_for, surplus_batches: unopened }
}

test "a change's effects are what serving each guest would show" (
  list: List<Drawn>,
  before: [Few; 3],
  after: [Few; 3],
) {
  var expected = List<Effect>()
  for i, drawn in list {
    (was, now) = (serve(drawn, before), serve(drawn, after))
    if was != now {
      expected.push(Effect { preparation: "Sauce {i}", before: was, after: now })
    }
  }

  lines = List.filled_by(list.size, i => line_of(i, list[i]))
  expect of_change(lines, menus_of(before), menus_of(after)) == expected
}

test "guests who move between menus only change what those menus don't share" {
  shared = line_of(0, Drawn { batch_size: 4, per_guest: [1, 1, 0], started: 0 })
  second_only = line_of(1, Drawn { batch_size: 4, per_guest: [0, 1, 0], started: 1 })
  expect of_change([shared, second_only], menus_of([9, 0, 0]), menus_of([0, 9, 0])) == [
    Effect {
      preparation: "Sauce 1",
      before: Figures { still_needed: 0, surplus_batches: 1 },
      after: Figures { still_needed: 2, surplus_batches: 0 },
    },
  ]
}

test "the largest count asks for every batch, however small they are" {
  (empty, full) = (menus_of([0]), [Menu { id: "menu 0", name: "Menu", guests: 100_000 }])
  var line = line_of(0, Drawn { batch_size: 1, per_guest: [0, 0, 0], started: 1 })
  line.recipe.per_guest["menu 0"] = 100
  expect of_change([line], empty, full).map(it => it.after.still_needed) == [9_999_999]
}
