import calls { ExportCall }
import test_tabs { BrowserTab, css }
import server/scenarios { wait }
import ./kitchen { Kitchen, gala, march }
import ./main { play }
import ./people { invited }

with scenarios, test_tabs

fn add_by_form(tab: BrowserTab, name: Str, date: Str) {
  tab.visit("/")
  tab.click("New banquet")
  tab.type("Name", name)
  tab.type("Date", date)
  tab.click("Add banquet")
}

test "banquets are listed with the soonest first" {
  play(() => {
    tab = invited("cora", :coordinator).0.open_tab("/")
    expect tab.is_visible("No banquets are coming up.")
    add_by_form(tab, "Gala", "2027-03-09")
    add_by_form(tab, "Wedding", "2027-03-06")
    add_by_form(tab, "Awards", "2027-03-20")
    tab.visit("/")
    expect tab.texts(css("li h2")) == ["Wedding", "Gala", "Awards"]
  })
}

test "a cook isn't offered a new banquet, and can't add one" {
  play(() => {
    (bo, _) = invited("bo", :cook)
    expect not bo.open_tab("/").is_visible("New banquet")
    details = Details { name: "Gala", date: march(9) }
    expect bo.send(Server.banquets.add(details)) fails e and e.kind is :forbidden
  })
}

test "the list shows each banquet's guests, and its batches" {
  play(() => {
    k = gala()
    tab = k.bo.open_tab("/")
    expect tab.texts(css("li .about p, li .badge"))
      == ["Saturday, March 6, 2027 · 72 guests", "No preparations yet"]
    k.add_preparation("Jus", 20, [1, 0])
    k.add_preparation("Butter", 15, [0, 1])
    k.claim_three(k.bo, "Jus")
    k.set_counts([10])
    wait(15s)

    // The two spare batches of jus are no help with the butter.
    expect tab.texts(css(".progress > *")) == ["2 batches to start", "3 claimed or made"]
    k.set_counts([10, 0])
    wait(15s)
    expect tab.texts(css(".badge")) == ["Covered"]
    k.set_counts([0, 0])
    wait(15s)
    expect tab.texts(css(".badge")) == ["No guests yet"]
  })
}

test "a banquet can be moved, but not added on or moved to a day that has passed" {
  play(() => {
    k = gala()
    tab = k.open(k.cora, "history")
    tab.click("More")
    tab.click("Edit name or date")
    tab.type("Date", "2026-03-08")
    tab.click("Save")
    expect tab.is_visible("That date has passed.")
    tab.type("Date", "2027-03-08")
    tab.click("Save")
    expect tab.is_visible("cora moved the banquet from Mar 6, 2027 to Mar 8, 2027")

    add_by_form(tab, "Wedding", "2027-02-27")
    expect tab.is_visible("That date has passed.")
  })
}

test "a canceled banquet keeps its claims, and takes no more until it's restored" {
  play(() => {
    k = gala()
    k.add_preparation("Jus", 20, [1, 0])
    k.bo.send(k.claiming("Jus"))
    expect k.set_canceled(k.bo, true) fails e and e.kind is :forbidden
    office = k.open(k.cora)
    office.click("More")
    office.click("Cancel banquet")
    office.click("Cancel it")

    pass = k.open(k.bo)
    expect pass.is_visible("Mark made: Jus batch 1") and not pass.is_visible("Claim a batch of Jus")
    expect not pass.is_visible("Restore")
    expect k.bo.send(k.claiming("Jus")) fails e and e.message == "This banquet has been canceled."
    pass.visit("/")
    expect pass.is_visible("No banquets are coming up.")
    pass.click("Past and canceled banquets")
    expect pass.texts(css("tbody td")) == ["Gala", "Mar 6, 2027", "Canceled", "72"]

    office.click("Restore")
    k.bo.send(k.claiming("Jus"))
    expect k.cooks() == ["bo", "bo"]
  })
}

test "a banquet is over at noon UTC on the next day, and then only its batches can change" {
  play(() => {
    k = gala()
    k.add_preparation("Jus", 20, [1, 0])
    wait(6 * 24h + 2h + 55m)
    k.bo.send(k.claiming("Jus"))
    wait(5m)

    expect k.bo.send(k.claiming("Jus")) fails e and e.message == access.is_over
    expect k.set_counts([9]) fails e and e.message == access.is_over
    expect k.add_preparation("Dip", 5, [1, 1]) fails e and e.message == access.is_over
    expect k.set_canceled(k.cora, true) fails e and e.message == access.is_over
    saved = k.board().details
    moving = Server.banquets.update(k.id, Edit.of(saved, Details { ..saved, date: march(20) }))
    expect k.cora.send(moving) fails e and e.message == access.is_over

    tab = k.open(k.chef, "counts")
    expect tab.is_visible("This banquet is over. Its list is kept as it was.")
    expect not tab.is_visible("Save counts") and not tab.is_visible("Add preparation")
    tab.click("Mark made: Jus batch 1")
    expect k.stage(0).is_made
  })
}

test "a banquet isn't called covered while some guests have nothing listed for them" {
  play(() => {
    k = gala()
    k.add_preparation("Jus", 50, [1, 0])
    k.bo.send(k.claiming("Jus"))
    expect k.bo.open_tab("/").texts(css(".badge")) == ["Nothing listed for Fish"]
  })
}

test "banquets that are over leave the first screen, and are listed with the latest first" {
  play(() => {
    (cora, _) = invited("cora", :coordinator)
    for (name, day) in [("Lunch", 1), ("Wedding", 9), ("Awards", 3), ("Tea", 2)] {
      _ = cora.send(Server.banquets.add(Details { name, date: march(day) }))
    }

    wait(4 * 24h)
    tab = cora.open_tab("/")
    expect tab.texts(css("li h2")) == ["Wedding"]
    tab.click("Past and canceled banquets")
    expect tab.texts(css("tbody a")) == ["Awards", "Tea", "Lunch"]
  })
}
