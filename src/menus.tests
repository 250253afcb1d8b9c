import test_tabs { css }
import server/scenarios
import ./kitchen { gala }
import ./main { play }

with scenarios, test_tabs

test "the coordinator types one count and steps another, and both are saved" {
  play(() => {
    k = gala()
    tab = k.open(k.cora, "counts")
    tab.type("Guests for Beef", "64")
    tab.click("One fewer for Fish")
    tab.click("One fewer for Fish")
    tab.click("One more for Beef")
    expect k.guests() == [50, 22]
    tab.click("Save counts")
    expect k.guests() == [65, 20]
    expect tab.texts(css("hgroup p")) == ["Saturday, March 6, 2027 · 85 guests"]
  })
}

test "each menu shows its room, and the preparation that limits it" {
  play(() => {
    k = gala()
    k.cora.send(Server.menus.add(k.id, "Vegan", 4))
    k.add_preparation("Jus", 20, [1, 0, 0])     // 50 of 60
    k.add_preparation("Rolls", 35, [2, 1, 0])   // 122 of 140
    k.add_preparation("Butter", 11, [0, 1, 0])  // 22 of 22
    expect k.open(k.cora, "counts").texts(css(".counts .room")) == [
      "Room for 9 more guests · limited by Rolls",
      "No room for another guest · limited by Butter",
      "No preparations are listed for this menu",
    ]
  })
}

test "the coordinator sees what a count would do to the batches before saving it" {
  play(() => {
    k = gala()
    k.add_preparation("Jus", 20, [1, 0])
    k.add_preparation("Rolls", 35, [2, 1])
    for _ in 0..2 { k.bo.send(k.claiming("Jus")) }
    tab = k.open(k.cora, "counts")
    expect tab.is_disabled("Save counts")

    tab.type("Guests for Beef", "59")
    expect tab.texts(css(".counts .badge")) == ["was 50"]
    expect tab.texts(css(".preview p")) == ["72 → 81 guests", "The same batches cover it."]
    tab.click("One more for Beef")
    expect tab.texts(css(".effects li")) == ["Rolls +1 batch"]
    expect tab.texts(css(".counts .room")) == [
      "No room for another guest · limited by Jus",
      "Room for 33 more guests · limited by Rolls",
    ]
    tab.type("Guests for Beef", "20")
    expect tab.texts(css(".effects li"))
      == ["Jus −1 batch, leaves 1 batch to spare", "Rolls −2 batches"]
    expect k.guests() == [50, 22]

    tab.click("Save counts")
    tab.type("Guests for Beef", "21")
    expect tab.texts(css(".effects li")) == ["Jus draws on the surplus"]
  })
}

test "the coordinator isn't told that the batches cover guests who have nothing listed" {
  play(() => {
    k = gala()
    k.add_preparation("Jus", 20, [1, 0])
    tab = k.open(k.cora, "counts")
    tab.type("Guests for Fish", "300")
    expect tab.texts(css(".preview p")) == ["72 → 350 guests", "Nothing is listed for Fish."]
  })
}

test "a count that's negative or too large is explained, and isn't saved" {
  play(() => {
    k = gala()
    tab = k.open(k.cora, "counts")
    tab.type("Guests for Beef", each("-1", "100001"))
    tab.click("Save counts")
    expect tab.is_visible("Enter a number of guests from 0 to 100,000.")
    expect k.guests() == [50, 22]
  })
}

test "two people who change different counts at once keep both changes" {
  play(() => {
    k = gala()
    (office, pass) = (k.open(k.cora, "counts"), k.open(k.chef, "counts"))
    office.type("Guests for Beef", "60")
    pass.type("Guests for Fish", "30")
    office.click("Save counts")
    pass.click("Save counts")  // This press only points out the other change.
    pass.click("Save counts")
    expect k.guests() == [60, 30]
  })
}

test "counts from a screen that's out of date don't overwrite newer ones" {
  play(() => {
    k = gala()
    stale = k.counts_edit([55])
    k.set_counts([50, 30])
    expect k.cora.send(Server.menus.set_counts(k.id, stale)) fails e
      and e.code == "changed_elsewhere"
    expect k.guests() == [50, 30]
  })
}

test "counts that don't match the menus are refused" {
  play(() => {
    k = gala()
    saved = k.board().counts
    typed = Counts { menus: each(saved.menus.reversed(), [], saved.menus + saved.menus) }
    expect k.cora.send(Server.menus.set_counts(k.id, Edit.of(saved, typed))) fails e
      and e.message == "Give one count for each of the banquet's menus."
  })
}

test "a menu is added and renamed, but not to a name that's in use" {
  play(() => {
    k = gala()
    tab = k.open(k.cora, "counts")
    tab.type("Menu", " beef")
    tab.type("Guests", "7")
    tab.click("Add menu")
    expect tab.is_visible("This banquet already has a menu with that name.")
    tab.type("Menu", "Vegan")
    tab.click("Add menu")
    expect tab.value("Guests for Vegan") == "7"

    tab.click("Edit Vegan")
    tab.type("Name", "FISH")
    tab.click("Save")
    expect tab.is_visible("This banquet already has a menu with that name.")
    tab.type("Name", "Risotto")
    tab.click("Save")
    expect tab.texts(css(".counts strong")) == ["Beef", "Fish", "Risotto"]
  })
}

test "two menus' names can't differ only in the spaces inside them" {
  play(() => {
    k = gala()
    k.cora.send(Server.menus.add(k.id, "Short rib", 4))
    for name in ["Short  rib", "short\u{a0}rib", "Shortrib"] {
      expect k.cora.send(Server.menus.add(k.id, name, 4)) fails e
        and e.message == "This banquet already has a menu with that name."
    }
  })
}

test "a menu can only be removed once it has no guests" {
  play(() => {
    k = gala()
    expect k.remove_menu(k.cora, "Beef") fails e
      and e.message == "Beef still has guests. Save its count as 0 first."
    k.set_counts([0])
    tab = k.open(k.cora, "counts")
    tab.click("Edit Beef")
    tab.click("Remove menu")
    expect tab.texts(css(".counts strong")) == ["Fish"] and k.guests() == [22]
  })
}

test "a cook isn't offered the counts, and can't change them or the menus" {
  play(() => {
    k = gala()
    k.set_counts([0])
    beef = k.menu("Beef")
    expect not k.open(k.bo, "counts").is_visible("Save counts")
    expect k.bo.send(Server.menus.set_counts(k.id, k.counts_edit([9]))) fails e
      and e.kind is :forbidden
    expect k.bo.send(Server.menus.add(k.id, "Lamb", 1)) fails e and e.kind is :forbidden
    expect k.bo.send(Server.menus.rename(k.id, beef.id, Edit.of(beef.name, "Lamb"))) fails e
      and e.kind is :forbidden
    expect k.remove_menu(k.bo, "Beef") fails e and e.kind is :forbidden
  })
}

test "a count that's being typed survives menus being added and removed" {
  play(() => {
    k = gala()
    k.set_counts([0])
    tab = k.open(k.cora, "counts")
    tab.type("Guests for Fish", "30")
    k.chef.send(Server.menus.add(k.id, "Vegan", 4))
    k.remove_menu(k.chef, "Beef")
    scenarios.wait(15s)
    expect tab.texts(css(".preview .total")) == ["26 → 34 guests"]
    tab.click("Save counts")  // This press only points out the other changes.
    tab.click("Save counts")
    expect k.guests() == [30, 4]
  })
}

test "a count that was typed for a menu that has gone doesn't keep the others from being saved" {
  play(() => {
    k = gala()
    k.set_counts([0])
    tab = k.open(k.cora, "counts")
    tab.type("Guests for Beef", "7")
    tab.type("Guests for Fish", "30")
    k.remove_menu(k.chef, "Beef")
    scenarios.wait(15s)
    tab.click("Save counts")  // This press only points out the other change.
    expect k.guests() == [22] and not tab.is_visible("Keep mine")
    tab.click("Save counts")
    expect not tab.is_visible("Give one count for each of the banquet's menus.")
    expect k.guests() == [30]
  })
}

test "counts that aren't saved yet survive a look at another tab, and a reload" {
  play(() => {
    k = gala()
    tab = k.open(k.cora, "counts")
    tab.type("Guests for Fish", "30")
    tab.click("One more for Beef")
    if each(true, false) {
      tab.click("Prep list")
      tab.click("Guest counts")
    } else {
      tab.reload()
    }

    expect (tab.value("Guests for Beef"), tab.value("Guests for Fish")) == ("51", "30")
    expect k.guests() == [50, 22]
    tab.click("Save counts")
    expect k.guests() == [51, 30]
  })
}

test "a count that was left unsaved doesn't overwrite a newer one, and can be discarded" {
  play(() => {
    k = gala()
    tab = k.open(k.cora, "counts")
    tab.type("Guests for Fish", "30")
    tab.click("History")
    k.set_counts([50, 40])
    scenarios.wait(15s)
    tab.click("Guest counts")
    tab.click("Save counts")
    expect tab.is_visible("Keep mine") and k.guests() == [50, 40]
    tab.click("Discard")
    expect tab.value("Guests for Fish") == "40" and tab.is_disabled("Save counts")
  })
}
