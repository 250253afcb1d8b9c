import calls { Edit, Seen }
import test_tabs { BrowserTab, css }
import server/scenarios { wait }
import ./account
import ./banquets { Details }
import ./kitchen { dinner, gala, march }
import ./main { play }
import ./menus

with scenarios, test_tabs

fn sentences(tab: BrowserTab) -> List<Text> { tab.texts(css(".history .what > p:first-child")) }

test "the history says who did what, newest first" {
  play(() => {
    k = gala()
    k.add_preparation("Jus", 20, [1, 0])
    for cook in [copy k.bo, copy k.cy] { cook.send(k.claiming("Jus")) }
    for _ in 0..2 { k.mark_made(k.bo, 0) }
    k.remove_batch(k.chef, 1)
    k.remove_batch(k.bo, 0)
    k.set_counts([72, 0])
    k.set_counts([72, 0])
    _ = k.cora.send(Server.menus.rename(k.id, k.menu("Fish").id, Edit.of("Fish", "Bass")))
    k.remove_menu(k.cora, "Bass")

    tab = k.open(k.bo, "history")
    expect sentences(tab) == [
      "cora removed the menu Bass",
      "cora renamed the menu Fish to Bass",
      "cora changed Beef from 50 to 72 and Fish from 22 to 0",
      "bo threw out a batch of Jus",
      "Chef gave back cy's batch of Jus",
      "bo marked a batch of Jus made",
      "cy claimed a batch of Jus",
      "bo claimed a batch of Jus",
      "Chef put Jus on the list",
      "cora added the menu Fish, with 22 guests",
      "cora added the menu Beef, with 50 guests",
      "cora added the banquet",
    ]
    tab.click("Only changes to the counts")
    expect sentences(tab) == ["cora changed Beef from 50 to 72 and Fish from 22 to 0"]
  })
}

test "a cook is told the latest count, its reason, and just the extra batches" {
  play(() => {
    k = gala()
    k.add_preparation("Jus", 20, [1, 0])
    k.add_preparation("Butter", 30, [0, 1])
    k.bo.send(k.claiming("Jus"))
    (pass, office) = (k.open(k.bo), k.open(k.cora, "counts"))
    expect pass.count(css(".latest")) == 0

    k.set_counts([55, 25])
    wait(15s)
    office.type("Guests for Beef", "90")
    office.type("Reason, if there is one", "A coach party")
    office.click("Save counts")
    wait(3m)
    expect pass.texts(css(".latest :is(p, li)"))
      == ["cora changed Beef from 55 to 90 · 3 minutes ago", "“A coach party”", "Jus +2 batches"]
    expect office.value("Reason, if there is one") == ""
  })
}

test "the older page starts where the newest one ends" {
  play(() => {
    k = gala()
    for guests in 1..=52 { k.set_counts([guests]) }
    tab = k.open(k.bo, "history")
    expect sentences(tab).size == 50 and sentences(tab)[49] == "cora changed Beef from 2 to 3"
    tab.click("Older")
    expect sentences(tab).size == 5 and sentences(tab)[0] == "cora changed Beef from 1 to 2"
    tab.click("Only changes to the counts")
    expect sentences(tab)[0] == "cora changed Beef from 51 to 52"
  })
}

test "the history has edits, removals and cancellations too" {
  play(() => {
    k = gala()
    k.add_preparation("Jus", 20, [1, 0])
    k.bo.send(k.claiming("Jus"))
    for is_made in [true, false] { k.mark_made(k.bo, 0, is_made: is_made) }
    k.remove_batch(k.bo, 0)
    k.edit_preparation("Jus", jus => {
      jus.name = "Gravy"
      jus.note = "Strain it."
    })

    k.remove_preparation("Gravy")
    for is_canceled in [true, false] { k.set_canceled(k.cora, is_canceled) }
    details = k.board().details
    _ = k.cora.send(Server.banquets.update(k.id, Edit.of(details, Details {
      ..details,
      note: "Terrace",
    })))

    expect sentences(k.open(k.bo, "history"))[..8] == [
      "cora edited the banquet's name or notes",
      "cora restored the banquet",
      "cora canceled the banquet",
      "Chef took Gravy off the list",
      "Chef edited Gravy",
      "Chef renamed Jus to Gravy",
      "bo gave back a batch of Jus",
      "bo marked a batch of Jus not made yet",
    ]
  })
}

test "a preparation's rename has an entry, and all else in that save has just one more" {
  play(() => {
    k = dinner()
    earlier = k.entries().size
    k.edit_preparation("Jus", jus => {
      jus.name = "Gravy"
      jus.note = "Strain it."
      jus.uses[0].portions = 2
    })

    k.edit_preparation("Gravy", gravy => {
      gravy.name = "Sauce"
      gravy.uses[0].portions = 3
    })

    k.edit_preparation("Sauce", sauce => { sauce.name = "Glaze" })
    expect sentences(k.open(k.bo, "history")).reversed()[earlier..] == [
      "Chef renamed Jus to Gravy",
      "Chef edited Gravy",
      "Chef renamed Gravy to Sauce",
      "Chef edited Sauce",
      "Chef renamed Sauce to Glaze",
    ]

    // The page words these two alike, but only the first wrote a new version.
    events = k.entries().map(entry => entry.event)
    expect events[3] == :preparation_changed("Gravy") and events[1] == :portions_changed("Sauce")
  })
}

test "an edit that renames a banquet and moves it is in the history as both" {
  play(() => {
    k = gala()
    saved = k.board().details
    typed = Details { name: "Ball", date: march(8) }
    _ = k.cora.send(Server.banquets.update(k.id, Edit.of(saved, typed)))
    expect sentences(k.open(k.bo, "history"))[..2] == [
      "cora moved the banquet from Mar 6, 2027 to Mar 8, 2027",
      "cora edited the banquet's name or notes",
    ]
  })
}

test "a cook whose batch the chef gave back is shown by their present name" {
  play(() => {
    k = gala()
    k.add_preparation("Jus", 20, [1, 0])
    k.cy.send(k.claiming("Jus"))
    k.remove_batch(k.chef, 0)
    _ = k.cy.send(Server.account.rename(Edit.of("cy", "Cyrus")))
    expect sentences(k.open(k.bo, "history"))[..2]
      == ["Chef gave back Cyrus's batch of Jus", "Cyrus claimed a batch of Jus"]
  })
}
