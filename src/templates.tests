import test_tabs { css }
import server/scenarios
import ./account { signed_in }
import ./kitchen { Kitchen, dinner, gala, march, on_card }
import ./main { play }
import ./menus

with scenarios, test_tabs

test "the chef of a new kitchen loads a sample" {
  play(() => {
    tab = signed_in("admin").open_tab("/")
    tab.click("Load a sample banquet")

    // The portions are 84, 46, 139, 305, 18 and 148.
    expect tab.texts(css(".verdict strong")) == ["3", "2", "6", "6", "1", "4"]
  })
}

test "a copy has the menus and preparations, but no guests and no batches" {
  play(() => {
    k = gala()
    k.add_preparation("Rolls", 40, [2, 1])
    k.bo.send(k.claiming("Rolls"))
    tab = k.open(k.chef)
    tab.click("More")
    tab.click("Copy as a new banquet")
    tab.type("Name", "Spring ball")
    tab.type("Date", "2027-04-10")
    tab.click("Add banquet")
    expect tab.title() == "Spring ball" and tab.value("Guests for Fish") == "0"

    tab.type("Guests for Beef", "21")
    tab.click("Save counts")
    tab.click("Prep list")
    expect on_card(tab, "Rolls", ".sources, .verdict") == ["2 to start", "Beef 21 × 2 + Fish 0"]
    expect k.guests() == [50, 22] and k.cooks() == ["bo"]
  })
}

test "the chef reuses a preparation from another banquet" {
  play(() => {
    k = gala()
    _ = k.chef.send(Server.templates.add_sample())
    tab = k.open(k.chef)
    tab.click("Add preparation")
    tab.type("Reuse an earlier preparation", "blanc")
    tab.click("Beurre blanc, in batches of 25")
    tab.click("Fish")
    tab.click("Add to the list")
    expect on_card(tab, "Beurre blanc", ".demand, .note")
      == ["22 portions, in batches of 25", "Contains dairy. Hold it below 55 °C."]
  })
}

test "only a chef copies a banquet or loads the sample" {
  play(() => {
    k = gala()
    person = each(copy k.bo, copy k.cora)
    copying = Server.templates.copy_banquet(k.id, Details { name: "Ball", date: march(9) })
    expect person.send(copying) fails e and e.kind is :forbidden
    expect person.send(Server.templates.add_sample()) fails e and e.kind is :forbidden
  })
}

// ## Which version is offered

// These return the same kitchen, at work on a new banquet.
fn empty_banquet(k: Kitchen) -> Kitchen {
  id = k.cora.send(Server.banquets.add(Details { name: "Ball", date: march(9) }))
  k.cora.send(Server.menus.add(id, "Beef", 10))
  Kitchen { ..k, id }
}

fn copy_of(k: Kitchen) -> Kitchen {
  id = k.chef.send(Server.templates.copy_banquet(k.id, Details { name: "Ball", date: march(9) }))
  Kitchen { ..k, id }
}

// The batch size and the note that "Reuse" fills in.
fn reused_jus(k: Kitchen) -> (Text, Text) {
  tab = k.open(k.chef)
  tab.click("Add preparation")
  tab.type("Reuse an earlier preparation", "jus")
  tab.click(css("[role=option]"))
  filled_in = (tab.value("Portions that one batch makes"), tab.value("Note for the cooks"))
  tab.click("Cancel")
  filled_in
}

test "the version that a chef last wrote is reused, so an allergy note isn't lost" {
  play(() => {
    first = dinner()
    (second, third) = (empty_banquet(first), empty_banquet(first))
    second.add_preparation("Jus", 20, [1])
    first.edit_preparation("Jus", jus => { jus.note = "Contains celery" })
    expect reused_jus(third) == ("20", "Contains celery")
    expect copy_of(second).line("Jus").recipe.note == ""
    expect reused_jus(third) == ("20", "Contains celery")
    second.edit_preparation("Jus", jus => { jus.uses[0].portions = 2 })
    expect reused_jus(third) == ("20", "Contains celery")
    second.edit_preparation("Jus", jus => { jus.batch_size = 25 })
    expect reused_jus(third) == ("25", "")
  })
}
