const beef = Menu { id: "beef", name: "Beef", guests: 50 }
const fish = Menu { id: "fish", name: "Fish", guests: 22 }
const kids = Menu { id: "kids", name: "Children", guests: 9 }

fn line(batch_size: BatchSize, uses: [(Text, PerGuest)], started: Size = 0) -> Line {
  recipe = Recipe { name: "Sauce", batch_size, per_guest: Map.of(uses, pair => copy pair) }
  Line { id: "sauce", recipe, started }
}

fn tally_of(only: Line, menus: [Menu]) -> Tally { needs([only], menus)[0].tally() }

test "menus are added together before rounding, and one that doesn't use it is left out" {
  tally = tally_of(line(40, [("beef", 1), ("fish", 1)]), [beef, fish, kids])
  expect tally.portions == 72 and tally.still_needed() == 2
}

test "a guest may get several portions, and a menu that has gone counts for nothing" {
  sauce = line(40, [("beef", 2), ("kids", 1), ("lamb", 3)])
  expect tally_of(sauce, [beef, fish, kids]).portions == 109
}

test "a menu's room is set by its tightest preparation" {
  sauce = line(40, [("beef", 1), ("fish", 1)])  // 72 of 80
  rolls = line(35, [("beef", 2)])               // 100 of 105
  list = needs([sauce, rolls], [beef, fish, kids])
  expect room_for(beef, list) == 2
  expect room_for(fish, list) == 8
  expect room_for(kids, list) is none
  expect room_for(beef, []) is none
}

test "surplus batches add to the room" {
  expect room_for(fish, needs([line(10, [("fish", 1)], started: 5)], [fish])) == 28
}

// ## Bases

fn base(id: Str, batch_size: BatchSize, users: [(Text, PerBatch)]) -> Line {
  per_batch = Map.of(users, pair => copy pair)
  Line { id, recipe: Recipe { name: "Base", batch_size, per_guest: Map(), per_batch }, started: 0 }
}

fn all_portions(lines: [Line]) -> List<Int> { needs(lines, [beef]).map(need => Int(need.portions)) }

test "a base is wanted for every batch that uses it, whether it's to start or to spare" {
  (started, portions) = each((0, 45), (2, 45), (3, 45), (5, 75))
  stock = base("stock", 40, [("sauce", 15), ("gone", 99)])
  expect all_portions([line(20, [("beef", 1)], started), stock]) == [50, portions]
}

test "each step of a chain is rounded up to whole batches, in whatever order it's listed" {
  sauce = line(20, [("beef", 1)])
  glaze = base("glaze", 4, [("sauce", 3)])
  stock = base("stock", 10, [("glaze", 7), ("sauce", 1)])
  bones = base("bones", 2, [("stock", 3)])
  expect all_portions([copy sauce, copy glaze, copy stock, copy bones]) == [50, 9, 24, 9]
  expect all_portions([bones, glaze, stock, sauce]) == [9, 9, 24, 50]
}

test "a base limits the room of its own menus, and no others" {
  var stock = base("stock", 35, [("sauce", 15)])  // 45 + 22 of 70
  stock.recipe.per_guest["fish"] = 1
  list = needs([line(20, [("beef", 1)]), stock], [beef, fish])
  expect room_for(beef, list) == 10 and room_for(fish, list) == 3
}
