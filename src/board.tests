// Scenes on the prep list, which read back the figures that the kitchen works from.
import test_tabs { BrowserTab, css }
import server/scenarios { anonymous, wait }
import ./kitchen { Kitchen, gala, on_card }
import ./calendar
import ./main { play }
import ./people { invited }

with scenarios, test_tabs

// 50 portions of jus need 3 batches, and 122 rolls need 4.
fn with_jus_and_rolls() -> Kitchen {
  k = gala()
  k.add_preparation("Jus", 20, [1, 0])
  k.add_preparation("Rolls", 40, [2, 1])
  k
}

fn progress(tab: BrowserTab, name: Str) -> List<Text> { on_card(tab, name, ".legend li") }

// The batches to start, claimed and made, and to spare.
fn totals(tab: BrowserTab) -> List<Text> { tab.texts(css(".stats dd")) }

test "a cook claims batches, makes one, and gives another back" {
  play(() => {
    k = with_jus_and_rolls()
    tab = k.open(k.bo)
    expect totals(tab) == ["7", "0", "0", "0"]
    for name in ["Jus", "Jus", "Jus", "Rolls"] { tab.click("Claim a batch of {name}") }
    expect on_card(tab, "Jus", ".verdict") == ["Covered"]
    expect not tab.is_visible("Claim a batch of Jus") and tab.is_disabled("No more needed")

    tab.click("Mark made: Jus batch 2")
    expect progress(tab, "Jus") == ["1 made", "2 claimed", "0 unclaimed"]
    expect totals(tab) == ["3", "3", "1", "0"]

    tab.click("Give back Jus batch 1")
    tab.click("Keep it")
    expect k.cooks().size == 4
    tab.click("Give back Jus batch 1")
    tab.click("Give back")
    expect progress(tab, "Jus") == ["1 made", "1 claimed", "1 unclaimed"]
    expect progress(tab, "Rolls") == ["0 made", "1 claimed", "3 unclaimed"]
  })
}

test "a batch that's thrown out is needed again, and one marked by mistake can be unmarked" {
  play(() => {
    k = with_jus_and_rolls()
    tab = k.open(k.bo)
    for number in 1..=2 {
      tab.click("Claim a batch of Jus")
      tab.click("Mark made: Jus batch {number}")
    }

    tab.click(css("summary", text: "2 batches made"))
    tab.click("Not made yet: Jus batch 1")
    expect progress(tab, "Jus") == ["1 made", "1 claimed", "1 unclaimed"]
    tab.click("Throw out Jus batch 2")
    tab.click("Throw out")
    expect progress(tab, "Jus") == ["0 made", "1 claimed", "2 unclaimed"]
  })
}

test "when the count falls the claims stay as surplus, and cover a later rise" {
  play(() => {
    k = with_jus_and_rolls()
    for cook in [copy k.bo, copy k.cy, copy k.cy] { cook.send(k.claiming("Jus")) }
    k.set_counts([35])
    tab = k.open(k.bo)
    expect on_card(tab, "Jus", ".batch strong") == ["You", "cy", "cy"]
    expect on_card(tab, "Jus", ".surplus, .room")
      == ["Surplus of 25 portions, with 1 whole batch to spare", "Room for 25 more guests"]
    expect totals(tab) == ["3", "3", "0", "1"]

    k.set_counts([81])
    wait(15s)
    expect progress(tab, "Jus") == ["0 made", "3 claimed", "2 unclaimed"]
    expect on_card(tab, "Jus", ".surplus").is_empty()
  })
}

test "the gauge is drawn to scale" {
  play(() => {
    k = with_jus_and_rolls()
    k.claim_three(k.bo, "Rolls")
    k.mark_made(k.bo, 0)
    tab = k.open(k.bo)
    styles = ["made", "claimed", "cells", "mark"].map(part => {
      tab.attribute(css("[aria-label=Rolls] .gauge .{part}"), "style") else ""
    })

    expect styles
      == ["width: 25%;", "width: 50%;", "background-size: 25% 100%;", "inset-inline-start: 76.25%;"]
  })
}

test "of two cooks who both see the last batch, the slower is told that it has gone" {
  play(() => {
    k = gala()
    k.add_preparation("Jus", 50, [1, 0])
    (bo, cy) = (k.open(k.bo), k.open(k.cy))
    cy.set_network(:late_request(2s))
    cy.click("Claim a batch of Jus")
    bo.click("Claim a batch of Jus")
    wait(5s)
    expect cy.has_text(css("body"), "Someone took the last batch")
    expect on_card(cy, "Jus", ".batch strong") == ["bo"] and k.cooks() == ["bo"]
  })
}

test "one press claims one batch, whatever the network does" {
  play(() => {
    k = with_jus_and_rolls()
    tab = k.open(k.bo)
    tab.set_network(each(:lost_request(1), :lost_reply(1), :repeat(5s)))
    tab.click("Claim a batch of Jus")
    wait(45s)
    expect k.cooks() == ["bo"] and progress(tab, "Jus") == ["0 made", "1 claimed", "2 unclaimed"]
  })
}

test "each person is offered only the buttons that they may press" {
  play(() => {
    k = with_jus_and_rolls()
    k.bo.send(k.claiming("Jus"))
    offered = [copy k.bo, copy k.cy, copy k.cora, copy k.chef].map(person => {
      tab = k.open(person)
      (tab.is_visible("Claim a batch of Jus"), tab.is_visible("Mark made: Jus batch 1"))
    })

    expect offered == [(true, true), (true, false), (false, false), (true, true)]
  })
}

test "a cook sees each menu's guests and room, and a menu that nothing is listed for" {
  play(() => {
    k = with_jus_and_rolls()
    k.cora.send(Server.menus.add(k.id, "Vegan", 4))

    // There are 10 portions of jus to spare, and 38 rolls.
    expect k.open(k.bo).texts(css(".menus li > *")) == [
      "Beef 50", "Room for 10 more guests",
      "Fish 22", "Room for 38 more guests",
      "Vegan 4", "No preparations yet",
    ]
  })
}

test "the list can be searched, and hides a preparation only while all of it is made" {
  play(() => {
    k = gala()
    k.add_preparation("Jus", 50, [1, 0])
    k.add_preparation("Crème", 30, [0, 1])
    k.bo.send(k.claiming("Jus"))
    tab = k.open(k.bo)
    tab.type("Find a preparation", "creme")
    expect tab.texts(css("h3")) == ["Crème"]
    tab.type("Find a preparation", "soup")
    expect tab.is_visible("No preparation matches.")
    tab.type("Find a preparation", "")

    tab.click("Hide finished")
    expect tab.texts(css("h3")) == ["Jus", "Crème"]
    tab.click("Mark made: Jus batch 1")
    expect tab.texts(css("h3")) == ["Crème"]
    k.set_counts([51])
    wait(15s)
    expect tab.texts(css("h3")) == ["Jus", "Crème"]
  })
}

test "a cook isn't told that everything is made while some guests have nothing listed" {
  play(() => {
    k = gala()
    k.add_preparation("Jus", 50, [1, 0])
    k.bo.send(k.claiming("Jus"))
    k.mark_made(k.bo, 0)
    tab = k.open(k.bo)
    tab.click("Hide finished")
    expect tab.texts(css(".empty")) == ["Nothing is listed for Fish. The rest is made."]
  })
}

test "a batch shows when it was claimed, and then when it was made" {
  play(() => {
    k = with_jus_and_rolls()
    for _ in 0..2 { k.bo.send(k.claiming("Jus")) }
    wait(20m)
    k.mark_made(k.bo, 0)
    wait(5m)
    tab = k.open(k.cy)
    tab.click(css("summary"))
    expect on_card(tab, "Jus", ".batch small") == ["claimed 25 minutes ago", "made 5 minutes ago"]
  })
}

test "a stranger, or a cook who has left, sees nothing, and the cook's claim stays" {
  play(() => {
    k = with_jus_and_rolls()
    (di, di_id) = invited("di")
    di.send(k.claiming("Jus"))
    k.chef.send(Server.people.set_disabled(di_id, true))
    for person in [di, anonymous()] {
      expect person.send(Server.board.get(k.id)) fails e and e.kind is :signed_out
      expect person.send(Server.calendar.upcoming()) fails e and e.kind is :signed_out
      expect person.send(Server.history.list(k.id, false, none)) fails e and e.kind is :signed_out
      expect person.send(k.claiming("Jus")) fails e and e.kind is :signed_out
    }

    expect k.cooks() == ["di"]
  })
}

type Few = Int where 0 <= it <= 2
data Choice { guests: Few, uses_jus: Bool }

// Beef always has guests and uses the jus, and one batch of that is enough for everyone.
test "each screen says that all is well just if every guest has something listed" (
  fish: Choice,
  vegan: Choice,
) {
  set_time_limit(5m)
  play(() => {
    k = gala()
    k.cora.send(Server.menus.add(k.id, "Vegan", 0))
    k.add_preparation("Jus", 100, [true, fish.uses_jus, vegan.uses_jus].map(it => Int(it)))
    k.bo.send(k.claiming("Jus"))
    k.mark_made(k.bo, 0)
    is_well = [fish, vegan].all(menu => menu.guests == 0 or menu.uses_jus)

    tab = k.open(k.cora, "counts")
    tab.type("Guests for Fish", "{fish.guests}")
    tab.type("Guests for Vegan", "{vegan.guests}")
    expect says_all_is_well(tab, ".preview", "The same batches cover it.") == is_well
    tab.click("Save counts")
    tab.click("Prep list")
    tab.click("Hide finished")
    expect says_all_is_well(tab, ".empty", "Everything is made.") == is_well
    tab.visit("/")
    expect says_all_is_well(tab, ".badge", "Covered") == is_well
  })
}

// It has to say either that or what's missing, and not both.
fn says_all_is_well(tab: BrowserTab, part: Str, words: Str) -> Bool {
  expect tab.has_text(css(part), words) != tab.has_text(css(part), "listed for")
  tab.has_text(css(part), words)
}
