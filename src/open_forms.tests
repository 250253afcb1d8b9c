// Drawn runs on the forms that have a row for each menu, while someone else changes the menus.
// Whatever happened, a form has to offer the banquet's menus, and save just what it shows.
import calls { Seen }
import test_tabs { BrowserTab, css }
import server/scenarios { wait }
import ./kitchen { Kitchen, gala }
import ./main { play }
import ./menus

with scenarios, test_tabs

type Choice = Int where 0 <= it <= 2
const names: List<Text> = ["Beef", "Fish", "Vegan"]

table Entry | text: Str {
  blank     | ""
  zero      | "0"
  two       | "2"
}

type Step = enter(Choice, Entry) | tick(Choice) | add_or_remove(Choice)
type Steps = List<Step> where it.size <= 8

// The menus have no guests, so that any of them can be removed. Lamb is always there.
fn empty_gala() -> Kitchen {
  k = gala()
  k.set_counts([0, 0])
  k.cora.send(Server.menus.add(k.id, "Lamb", 0))
  k
}

// `field` is how the label of each menu's number begins.
fn take_step(k: Kitchen, tab: BrowserTab, field: Str, step: Step) {
  match step {
    :enter(at, entry) => {
      label = "{field} {names[at]}"
      if tab.is_visible(label) { tab.type(label, entry.text) }
    }
    :tick(at) => if tab.texts(css(".use label:first-child")).has(names[at]) { tab.click(names[at]) }
    :add_or_remove(at) => {
      if k.menu_names().has(names[at]) {
        k.remove_menu(k.cora, names[at])
      } else {
        k.cora.send(Server.menus.add(k.id, names[at], 0))
      }

      wait(15s)
    }
  }
}

// The first press may only point out the other changes. It asks about each clash in its row, or at
// the form's end if the row has gone.
fn insist(tab: BrowserTab, button: Str) {
  tab.click(button)
  rows = names.map(name => ":is(li, .use):has([aria-label$='{name}'])")
  for place in rows + [".form-error:not(:has(~ .form-error button))"] {
    keep_mine = css("{place} button", text: "Keep mine")
    while tab.count(keep_mine) > 0 { tab.click(keep_mine) }
  }

  wait(1s)
  if tab.is_visible(button) and not tab.is_disabled(button) { tab.click(button) }
}

test "a preparation's form saves what it shows" (is_new: Bool, steps: Steps) {
  set_time_limit(5m)
  play(() => {
    k = empty_gala()
    if not is_new { k.add_preparation("Jus", 20, [1, 0, 1]) }
    (tab, field) = (k.open(k.chef), "Portions per guest for")
    tab.click(if is_new { "Add preparation" } else { "Edit Jus" })
    tab.type("Name", "Rolls")
    tab.type("Portions that one batch makes", "48")
    if is_new {
      for name in ["Beef", "Lamb"] { tab.click(name) }
    }

    for step in steps { take_step(k, tab, field, step) }
    expect tab.texts(css(".use label:first-child")) == k.menu_names()

    var shown = List<Int>()
    for name in k.menu_names() {
      label = "{field} {name}"
      if tab.is_visible(label) and tab.value(label) is "" | "0" { tab.type(label, "3") }
      shown.push(if tab.is_visible(label) { tab.value(label).to_int() else -1 } else { 0 })
    }

    insist(tab, if is_new { "Add to the list" } else { "Save" })
    expect k.preparation_names() == ["Rolls"]
    expect k.board().menus.map(menu => k.line("Rolls").recipe.portions_each(menu)) == shown
  })
}

const users: List<Text> = ["Jus", "Soup", "Gravy"]

type BaseStep = enter(Choice, Entry) | tick(Choice) | add_or_remove(Choice) | reload
type BaseSteps = List<BaseStep> where it.size <= 8

fn take_base_step(k: Kitchen, tab: BrowserTab, opener: Str, step: BaseStep) {
  listed = k.preparation_names()
  match step {
    :enter(at, entry) => {
      label = "Portions per batch of {users[at]}"
      if tab.is_visible(label) { tab.type(label, entry.text) }
    }
    :tick(at) => if listed.has(users[at]) { tab.click(css(".user label", text: users[at])) }
    :add_or_remove(at) => {
      if listed.has(users[at]) {
        k.remove_preparation(users[at])
      } else {
        k.add_preparation(users[at], 20, [1, 0])
      }

      wait(15s)
    }
    :reload => {
      tab.reload()
      tab.click(opener)
    }
  }
}

test "a base's form saves what it shows, while its users come and go" (
  is_new: Bool,
  steps: BaseSteps,
) {
  set_time_limit(5m)
  play(() => {
    k = gala()
    for name in users { k.add_preparation(name, 20, [1, 0]) }
    if not is_new { k.add_base("Stock", 40, [("Jus", 15), ("Gravy", 7)]) }
    (tab, opener) = (k.open(k.chef), if is_new { "Add preparation" } else { "Edit Stock" })
    tab.click(opener)
    for step in steps { take_base_step(k, tab, opener, step) }
    tab.type("Name", "Stock")
    tab.type("Portions that one batch makes", "48")
    if not tab.is_checked("Fish") { tab.click("Fish") }

    others = k.board().lines.filter(line => line.recipe.name != "Stock")
    expect tab.texts(css(".user label:first-child")) == others.map(line => Text(line.recipe.name))
    var shown = List<Int>()
    for line in others {
      label = "Portions per batch of {line.recipe.name}"
      expect tab.is_checked(line.recipe.name) == tab.is_visible(label)
      if tab.is_visible(label) and tab.value(label) is "" | "0" { tab.type(label, "3") }
      shown.push(if tab.is_visible(label) { tab.value(label).to_int() else -1 } else { 0 })
    }

    tab.click(if is_new { "Add to the list" } else { "Save" })
    stock = k.line("Stock")
    expect stock.recipe.batch_size == 48 and others.map(user => stock.portions_for(user)) == shown
  })
}

test "the form for the counts saves what it shows" (steps: Steps) {
  set_time_limit(5m)
  play(() => {
    k = empty_gala()
    (tab, field) = (k.open(k.chef, "counts"), "Guests for")
    tab.type("{field} Lamb", "9")
    for step in steps { take_step(k, tab, field, step) }
    expect tab.texts(css(".counts strong")) == k.menu_names()

    var shown = List<Int>()
    for name in k.menu_names() {
      if tab.value("{field} {name}") == "" { tab.type("{field} {name}", "3") }
      shown.push(tab.value("{field} {name}").to_int() else -1)
    }

    insist(tab, "Save counts")
    expect k.guests() == shown
  })
}

test "a form that nobody had begun is saved at the first press, after the menus have changed" {
  play(() => {
    k = empty_gala()
    k.add_preparation("Jus", 20, [1, 0, 1])
    (office, adding, editing) = (k.open(k.cora, "counts"), k.open(k.chef), k.open(k.chef))
    adding.click("Add preparation")
    editing.click("Edit Jus")
    k.remove_menu(k.cora, "Beef")
    k.cora.send(Server.menus.add(k.id, "Vegan", 0))
    wait(15s)
    for tab in [adding, editing] {
      expect tab.texts(css(".use label:first-child")) == ["Fish", "Lamb", "Vegan"]
      tab.click("Vegan")
    }

    editing.click("Save")
    adding.type("Name", "Rolls")
    adding.type("Portions that one batch makes", "48")
    adding.click("Add to the list")
    office.type("Guests for Vegan", "4")
    office.click("Save counts")
    expect k.portions() == [4, 4]
  })
}

// Whether the form's one message is under the field, and has most of the row to itself.
fn is_message_clear_of(tab: BrowserTab, field: Str, row: Str) -> Bool {
  (message, input) = (tab.bounding_box(css(".field-error")), tab.bounding_box(field))
  message.y >= input.y + input.height and message.width > 0.9 * tab.bounding_box(css(row)).width
}

test "a message about a count goes under its row, and moves nothing in it" {
  play(() => {
    k = gala()
    tab = k.open(k.cora, "counts")
    tab.resize(each(390, 1280), 800)
    is_clash = each(true, false)
    tab.type("Guests for Beef", if is_clash { "60" } else { "-1" })
    if is_clash { k.set_counts([70]) }
    wait(15s)
    parts = css(".counts li:first-child :is(strong, input, button.icon)")
    before = tab.bounding_boxes(parts).map(it => (it.x, it.width, it.height))
    tab.click("Save counts")
    expect tab.bounding_boxes(parts).map(it => (it.x, it.width, it.height)) == before
    expect is_message_clear_of(tab, "Guests for Beef", ".counts")
  })
}

test "so does one about a menu's portions" {
  play(() => {
    k = gala()
    k.add_preparation("Jus", 20, [1, 1])
    tab = k.open(k.chef)
    tab.resize(each(390, 1280), 800)
    tab.click("Edit Jus")
    tab.type("Portions per guest for Fish", "0")
    tab.click("Save")
    expect is_message_clear_of(tab, "Portions per guest for Fish", ".uses")
  })
}
