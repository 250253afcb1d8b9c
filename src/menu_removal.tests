import ../share/demand { Recipe }
import ../share/values { Name, PerBatch, PerGuest }

const beef = Menu { id: "beef", name: "Beef", guests: 0 }

// A line's id is its name.
fn listed(name: Name, menus: [Text], users: [Text] = [], started: Size = 0) -> Line {
  per_guest: Map<Text, PerGuest> = Map.of(menus, id => (id, 1))
  per_batch: Map<Text, PerBatch> = Map.of(users, id => (id, 1))
  Line { id: name, recipe: Recipe { name, batch_size: 10, per_guest, per_batch }, started }
}

fn with_fish(lines: [Line]) -> List<Text> { only_for("fish", lines, [beef]).map(line => line.id) }

test "a whole chain goes, in whatever order it's listed" {
  (soup, fumet) = (listed("Soup", ["fish"]), listed("Fumet", [], ["Soup"]))
  bones = listed("Bones", ["fish"], ["Fumet", "Soup"])
  expect with_fish([copy soup, copy fumet, copy bones]) == ["Soup", "Fumet", "Bones"]
  expect with_fish([bones, soup, fumet]) == ["Bones", "Soup", "Fumet"]
  expect with_fish([]).is_empty()
}

test "another menu is a use even with no guests, and so is a preparation that stays" {
  lines = [
    listed("Rolls", ["beef", "fish"]),
    listed("Dough", ["fish"], ["Rolls"]),
    listed("Soup", ["fish"]),
    listed("Stock", [], ["Soup", "Rolls"]),
  ]

  expect with_fish(lines) == ["Soup"]
}

test "a menu or a preparation that has gone is no use" {
  expect with_fish([listed("Soup", ["fish", "lamb"], ["Stew"])]) == ["Soup"]
}

test "one that nothing used is left alone, and so are its bases" {
  unused = listed("Gravy", ["lamb"], ["Stew"])
  expect with_fish([unused, listed("Stock", ["fish"], ["Gravy"])]).is_empty()
}

test "one that has batches stays, and so do its bases, but not what it goes into" {
  lines = [
    listed("Soup", ["fish"]),
    listed("Fumet", [], ["Soup"], started: 1),
    listed("Bones", [], ["Fumet"]),
  ]

  expect with_fish(lines) == ["Soup"]
}
