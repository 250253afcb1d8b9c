const beef = Menu { id: "beef", name: "Beef", guests: 50 }
const fish = Menu { id: "fish", name: "Fish", guests: 22 }
const kids = Menu { id: "kids", name: "Children", guests: 9 }

fn line(batch_size: BatchSize, uses: [(Text, PerGuest)], started: Size = 0) -> Line {
  recipe = Recipe { name: "Sauce", batch_size, per_guest: Map.of(uses, pair => copy pair) }
  Line { id: "sauce", recipe, started }
}

test "menus are added together before rounding, and one that doesn't use it is left out" {
  tally = line(40, [("beef", 1), ("fish", 1)]).tally([beef, fish, kids])
  expect tally.portions == 72 and tally.still_needed() == 2
}

test "a guest may get several portions, and a menu that has gone counts for nothing" {
  expect line(40, [("beef", 2), ("kids", 1), ("lamb", 3)]).tally([beef, fish, kids]).portions == 109
}

test "a menu's room is set by its tightest preparation" {
  menus = [beef, fish, kids]
  sauce = line(40, [("beef", 1), ("fish", 1)])  // 72 of 80
  rolls = line(35, [("beef", 2)])               // 100 of 105
  expect room_for(beef, menus, [copy sauce, copy rolls]) == 2
  expect room_for(fish, menus, [copy sauce, copy rolls]) == 8
  expect room_for(kids, menus, [sauce, rolls]) is none
  expect room_for(beef, menus, []) is none
}

test "surplus batches add to the room" {
  expect room_for(fish, [fish], [line(10, [("fish", 1)], started: 5)]) == 28
}
