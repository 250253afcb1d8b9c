// Scenes in which someone goes on typing while their form is being saved.
import test_tabs { BrowserTab, css, role }
import server/scenarios { anonymous, wait }
import ./kitchen { Kitchen, dinner_with_stock, gala }
import ./main { play }

with scenarios, test_tabs

// All that the page has to say against what was typed or sent.
fn complaints(tab: BrowserTab) -> Text {
  tab.texts(css(".field-error, .form-error, #notices")).join(" ")
}

fn not_taken(text: Str) -> Text {
  "The form was busy, so it didn't take what you typed: “{text}” Dismiss"
}

test "a count that's typed during a slow save isn't joined to the old one" {
  play(() => {
    k = gala().on_sample()
    tab = k.open(k.cora, "counts")
    tab.type("Guests for Short rib", "90")
    tab.set_network(each(:late_request(1.5s), :late_reply(1.5s)))
    tab.click("Save counts")
    if each(true, false) {
      tab.double_click("Guests for Halibut")
    } else {
      tab.press_in("One fewer for Halibut", "tab")
    }

    for digit in ["4", "0"] { tab.press(digit) }
    wait(3s)
    expect k.guests() == [90, 46, 18, 9] and tab.value("Guests for Halibut") == "46"
    expect complaints(tab) == not_taken("40")

    tab.type("Guests for Halibut", "40")
    tab.click("Save counts")
    expect k.guests() == [90, 40, 18, 9] and not complaints(tab).contains("changed")
  })
}

test "nor is one that's typed over the count that's being saved, even offline" {
  play(() => {
    k = gala().on_sample()
    tab = k.open(k.cora, "counts")
    tab.type("Guests for Short rib", "90")
    tab.set_network(each(:late_request(1.5s), :offline))
    tab.click("Save counts")
    tab.type("Guests for Short rib", "95")
    wait(3s)
    tab.set_network(:ok)
    wait(15s)
    expect k.guests() == [90, 46, 18, 9] and tab.value("Guests for Short rib") == "90"
    expect complaints(tab) == not_taken("95")

    tab.type("Guests for Short rib", "95")
    tab.click("Save counts")
    expect k.guests() == [95, 46, 18, 9] and not complaints(tab).contains("changed")
  })
}

test "a look at the prep list during a slow save doesn't make it someone else's" {
  play(() => {
    k = gala()
    tab = k.open(k.cora, "counts")
    tab.type("Guests for Beef", "60")
    tab.set_network(:late_request(1.5s))
    for button in ["Save counts", "Prep list", "Guest counts"] { tab.click(button) }
    tab.type("Guests for Fish", "40")
    wait(3s)
    tab.click("Save counts")
    expect k.guests() == [60, 40] and complaints(tab) == ""
  })
}

test "counts that are typed after a save are kept until the next" {
  play(() => {
    k = gala()
    tab = k.open(k.cora, "counts")
    tab.type("Guests for Beef", "60")
    tab.click("Save counts")
    tab.type("Guests for Fish", "40")
    wait(1s)
    if each(true, false) { tab.reload() } else { tab.click("Prep list") }
    tab.click("Guest counts")
    tab.click("Save counts")
    expect k.guests() == [60, 40] and complaints(tab) == ""
  })
}

// ## Drawn runs on the counts

type Row = Int where 0 <= it <= 1
type Number = Int where 0 <= it <= 120
const names: List<Text> = ["Beef", "Fish"]

type Delay = late_request | late_reply | lost_reply | offline
type Entries = List<(Row, Number)> where 1 <= it.size <= 3

// Each save has the entries that are made before its answer comes.
type Saves = List<(Delay, Entries)> where 1 <= it.size <= 3

fn slow_down(tab: BrowserTab, delay: Delay) {
  tab.set_network(match delay {
    :late_request => :late_request(1.5s)
    :late_reply => :late_reply(1.5s)
    :lost_reply => :lost_reply(1)
    :offline => :offline
  })
}

fn shown_counts(tab: BrowserTab) -> List<Int> {
  names.map(name => tab.value("Guests for {name}").to_int() else -1)
}

test "a count's field has what was last entered, or else what was saved and a notice" (
  saves: Saves,
) {
  set_time_limit(5m)
  play(() => {
    k = gala()
    tab = k.open(k.cora, "counts")
    for (delay, entries) in saves {
      tab.click("One more for Beef")
      sent = shown_counts(tab)
      slow_down(tab, delay)
      tab.click("Save counts")
      var entered = copy sent
      for (row, number) in entries {
        tab.type("Guests for {names[row]}", "{number}")
        entered[row] = number
      }

      tab.set_network(:ok)
      wait(15s)
      is_told = complaints(tab).contains("didn't take")
      expect k.guests() == sent and shown_counts(tab) == if is_told { sent } else { entered }

      // Nobody else has changed anything, so one press is enough.
      tab.type("Guests for Fish", "{sent[1] + 1}")
      next = shown_counts(tab)
      tab.click("Save counts")
      expect k.guests() == next and not complaints(tab).contains("changed")
      wait(1s)
    }
  })
}

// ## Each form

data Form { tab: BrowserTab, opener: Text? = none, entries: List<(Text, Text)>, button: Text }

type Purpose =
  | own_name
  | password
  | forgotten_password
  | wrong_password
  | invitation
  | new_menu
  | taken_menu_name
  | menu_name
  | preparation
  | taken_preparation_name
  | new_banquet
  | counts

fn form_for(k: Kitchen, purpose: Purpose) -> Form {
  match purpose {
    :own_name => Form {
      tab: k.bo.open_tab("/account"),
      entries: [("Your name, as the kitchen sees it", "Robert")],
      button: "Change name",
    }
    :password => Form {
      tab: k.bo.open_tab("/account"),
      entries: [("Current password", "a-password"), ("New password", "another-password")],
      button: "Change password",
    }
    :forgotten_password => Form {
      tab: anonymous().open_tab("/forgot-password"),
      entries: [("Email", "bo@example.com")],
      button: "Send a link",
    }
    :wrong_password => Form {
      tab: anonymous().open_tab("/"),
      entries: [("Password", "a-wrong-password"), ("Email", "bo@example.com")],
      button: "Sign in",
    }
    :invitation => Form {
      tab: k.chef.open_tab("/people"),
      entries: [("Their email", "di@example.com"), ("Their name", "di")],
      button: "Invite",
    }
    :new_menu | :taken_menu_name => Form {
      tab: k.open(k.cora, "counts"),
      entries: [("Menu", if purpose is :new_menu { "Vegan" } else { "Fish" }), ("Guests", "5")],
      button: "Add menu",
    }
    :menu_name => Form {
      tab: k.open(k.cora, "counts"),
      opener: "Edit Fish",
      entries: [("Name", "Cod")],
      button: "Save",
    }
    :preparation | :taken_preparation_name => Form {
      tab: k.open(k.chef),
      opener: "Edit Jus",
      entries: [
        ("Name", if purpose is :preparation { "Gravy" } else { "Soup" }),
        ("Portions that one batch makes", "25"),
      ],
      button: "Save",
    }
    :new_banquet => {
      tab = k.cora.open_tab("/")
      tab.click("New banquet")
      tab.type("Date", "2027-04-10")
      Form { tab, entries: [("Name", "Ball")], button: "Add banquet" }
    }
    :counts => Form {
      tab: k.open(k.cora, "counts"),
      entries: [("Guests for Beef", "60"), ("Reason, if there is one", "Late replies")],
      button: "Save counts",
    }
  }
}

// Nothing shows while a form waits, so it's natural to select the field and try again.
fn type_twice(tab: BrowserTab, field: Str) {
  for text in ["40", "41"] { tab.type(field, text) }
}

fn is_taken_or_refused(tab: BrowserTab, field: Str, sent: Str, was_warned: Bool = false) -> Bool {
  shown = if tab.is_visible(role(:field, field)) { tab.value(field) } else { "" }
  is_told = was_warned or complaints(tab).contains("didn't take")
  shown == "41" or ((shown == sent or shown == "") and is_told)
}

const warning = "Sending… This form takes no typing until that's done."

test "a form takes what's typed while it's saved, or says that it didn't" {
  set_time_limit(5m)
  play(() => {
    Form { tab, opener, entries, button } = form_for(dinner_with_stock(), each(Purpose.all))
    if opener is some(label) { tab.click(label) }
    for (field, text) in entries { tab.type(field, text) }
    tab.set_network(:late_request(1.5s))
    tab.click(button)
    (field, sent) = entries[each(0..entries.size)]
    type_twice(tab, field)
    was_warned = tab.is_visible(warning)
    wait(5s)
    expect is_taken_or_refused(tab, field, sent, was_warned) and not tab.is_visible(warning)
  })
}

test "so does a preparation's, if the chef goes back from its question" {
  play(() => {
    k = dinner_with_stock()
    k.bo.send(k.claiming("Jus"))
    tab = k.open(k.chef)
    tab.click("Edit Jus")
    tab.type("Name", "Gravy")
    tab.set_network(:late_request(1.5s), only: "batches_to_agree")
    tab.click("Save")
    type_twice(tab, "Name")
    wait(5s)
    tab.click("Go back")
    expect is_taken_or_refused(tab, "Name", "Gravy")
  })
}

test "the next menu is one Tab away, once the last has been added" {
  play(() => {
    k = gala()
    tab = k.open(k.cora, "counts")
    tab.type("Menu", "Vegan")
    tab.type("Guests", "5")
    for key in ["enter", "tab"] { tab.press(key) }
    expect k.guests() == [50, 22, 5] and tab.is_focused("Menu")
  })
}
