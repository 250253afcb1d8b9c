// Scenes in which someone goes on typing while their form is being saved.
import test_tabs { BrowserTab, css }
import server/scenarios { wait }
import ./kitchen { Kitchen, gala }
import ./main { play }
import ./templates

with scenarios, test_tabs

// All that the page has to say against what was typed or sent.
fn complaints(tab: BrowserTab) -> Text {
  tab.texts(css(".field-error, .form-error, #notices")).join(" ")
}

fn not_taken(text: Str) -> Text {
  "The form was busy, so it didn't take what you typed: “{text}” Dismiss"
}

// The sample's counts are 84, 46, 18 and 9.
fn with_sample() -> Kitchen {
  k = gala()
  Kitchen { ..k, id: k.chef.send(Server.templates.add_sample()) }
}

test "a count that's typed during a slow save isn't joined to the old one" {
  play(() => {
    k = with_sample()
    tab = k.open(k.cora, "counts")
    tab.type("Guests for Short rib", "90")
    tab.set_network(each(:late_request(1.5s), :late_reply(1.5s)))
    tab.click("Save counts")
    if each(true, false) {
      tab.double_click("Guests for Halibut")
    } else {
      tab.press_in("One fewer for Halibut", "tab")
    }

    for digit in ["4", "0"] { tab.press(digit) }
    wait(3s)
    expect k.guests() == [90, 46, 18, 9] and tab.value("Guests for Halibut") == "46"
    expect complaints(tab) == not_taken("40")

    tab.type("Guests for Halibut", "40")
    tab.click("Save counts")
    expect k.guests() == [90, 40, 18, 9] and not complaints(tab).contains("changed")
  })
}

test "nor is one that's typed over the count that's being saved, even offline" {
  play(() => {
    k = with_sample()
    tab = k.open(k.cora, "counts")
    tab.type("Guests for Short rib", "90")
    tab.set_network(each(:late_request(1.5s), :offline))
    tab.click("Save counts")
    tab.type("Guests for Short rib", "95")
    wait(3s)
    tab.set_network(:ok)
    wait(15s)
    expect k.guests() == [90, 46, 18, 9] and tab.value("Guests for Short rib") == "90"
    expect complaints(tab) == not_taken("95")

    tab.type("Guests for Short rib", "95")
    tab.click("Save counts")
    expect k.guests() == [95, 46, 18, 9] and not complaints(tab).contains("changed")
  })
}

test "a look at the prep list during a slow save doesn't make it someone else's" {
  play(() => {
    k = gala()
    tab = k.open(k.cora, "counts")
    tab.type("Guests for Beef", "60")
    tab.set_network(:late_request(1.5s))
    for button in ["Save counts", "Prep list", "Guest counts"] { tab.click(button) }
    tab.type("Guests for Fish", "40")
    wait(3s)
    tab.click("Save counts")
    expect k.guests() == [60, 40] and complaints(tab) == ""
  })
}
