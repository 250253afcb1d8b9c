import test_tabs { css }
import server/scenarios
import ../share/recipe_form { MenuUse }
import ../share/values
import ./kitchen { dinner, gala, on_card }
import ./main { play }
import ./menus

with scenarios, test_tabs

test "the chef lists a preparation, and its demand is added up across menus" {
  play(() => {
    k = gala()
    tab = k.open(k.chef)
    expect tab.is_visible("The chef hasn't listed any preparations yet.")
    tab.click("Add preparation")
    tab.type("Name", "Rolls")
    tab.type("Portions that one batch makes", "48")
    tab.click("Add to the list")
    expect tab.is_visible("Tick at least one menu or preparation that uses it.")

    tab.click("Beef")
    tab.click("Fish")
    tab.type("Portions per guest for Beef", "2")
    tab.click("Add to the list")
    expect on_card(tab, "Rolls", ".demand") == ["122 portions, in batches of 48"]
    expect on_card(tab, "Rolls", ".sources") == ["Beef 50 × 2 + Fish 22"]
    expect on_card(tab, "Rolls", ".verdict") == ["3 to start"]
    expect on_card(tab, "Rolls", ".room") == ["Room for 11 more guests, or 22 on Fish"]
  })
}

test "a cook's list follows the counts by itself" {
  play(() => {
    k = gala()
    k.add_preparation("Jus", 20, [1, 0])
    tab = k.open(k.bo)
    expect on_card(tab, "Jus", ".verdict, .room") == ["3 to start", "Room for 10 more guests"]
    k.set_counts([60, 99])
    scenarios.wait(15s)
    expect on_card(tab, "Jus", ".verdict, .room") == ["3 to start", "No room for another guest"]
    k.set_counts([61])
    scenarios.wait(15s)
    expect on_card(tab, "Jus", ".verdict, .room") == ["4 to start", "Room for 19 more guests"]
  })
}

test "the chef edits a preparation, and then removes it" {
  play(() => {
    k = gala()
    k.add_preparation("Jus", 20, [1, 0])
    tab = k.open(k.chef)
    tab.click("Edit Jus")
    tab.type("Portions that one batch makes", "10")
    tab.click("Beef")
    tab.click("Fish")
    tab.type("Note for the cooks", "Strain twice.")
    tab.click("Save")
    expect on_card(tab, "Jus", ".sources, .verdict, .note")
      == ["3 to start", "Fish 22", "Strain twice."]

    tab.click("Edit Jus")
    tab.click("Remove")
    tab.click("Take it off")
    expect tab.count(css("article")) == 0
  })
}

test "a preparation isn't listed twice, or for a menu that has gone" {
  play(() => {
    k = gala()
    k.add_preparation("Jus", 20, [1, 0])
    expect k.add_preparation("jus ", 30, [0, 1]) fails e
      and e.message == "Jus is already on the list. Tick more menus on that one."
    uses = [MenuUse { menu_id: "gone", is_used: true }]
    expect k.chef.send(Server.preparations.add(k.id, RecipeForm {
      name: "Dip",
      batch_size: 5,
      uses,
    })) fails e and e.message == "Tick at least one menu or preparation that uses it."
  })
}

test "two preparations' names can't differ only in the spaces inside them" {
  play(() => {
    k = gala()
    k.add_preparation("Red wine jus", 20, [1, 0])
    expect k.add_preparation("Red  wine jus", 20, [0, 1]) fails e
      and e.message.starts_with("Red wine jus is already on the list.")
  })
}

test "nobody but a chef is offered the preparations to change, or can change them" {
  play(() => {
    k = gala()
    k.add_preparation("Jus", 20, [1, 0])
    (person, jus) = (each(copy k.bo, copy k.cora), k.line("Jus"))
    tab = k.open(person)
    expect not tab.is_visible("Add preparation") and not tab.is_visible("Edit Jus")

    saved = RecipeForm(jus.recipe, k.board().menus)
    typed = RecipeForm { ..saved, name: "Gravy" }
    expect person.send(Server.preparations.add(k.id, typed)) fails e and e.kind is :forbidden
    expect person.send(Server.preparations.update(jus.id, Edit.of(saved, typed))) fails e
      and e.kind is :forbidden
    expect person.send(Server.preparations.remove(jus.id, Seen.of(jus.recipe))) fails e
      and e.kind is :forbidden
  })
}

test "a new preparation can still be saved if one of its menus is removed meanwhile" {
  play(() => {
    k = gala()
    k.set_counts([0])
    tab = k.open_new_preparation()
    tab.type("Name", "Rolls")
    tab.type("Portions that one batch makes", "48")
    tab.click("Beef")
    tab.click("Fish")
    k.remove_menu(k.cora, "Beef")
    scenarios.wait(15s)
    tab.click("Add to the list")
    expect on_card(tab, "Rolls", ".sources") == ["Fish 22"]
  })
}

test "a menu can be unticked after its portions were set to 0 or cleared" {
  play(() => {
    k = gala()
    k.add_preparation("Jus", 20, [1, 1])
    tab = k.open(k.chef)
    tab.click("Edit Jus")
    tab.type("Portions per guest for Fish", each("0", ""))
    tab.click("Fish")
    tab.click("Save")
    expect on_card(tab, "Jus", ".sources") == ["Beef 50"]
  })
}

test "a new preparation can be given to a menu that's added meanwhile" {
  play(() => {
    k = gala()
    tab = k.open_new_preparation()
    tab.type("Name", "Rolls")
    tab.type("Portions that one batch makes", "48")
    tab.click("Fish")
    k.cora.send(Server.menus.add(k.id, "Vegan", 4))
    scenarios.wait(15s)
    expect tab.texts(css(".use label:first-child")) == ["Beef", "Fish", "Vegan"]
    tab.click("Vegan")
    tab.click("Add to the list")
    expect on_card(tab, "Rolls", ".sources") == ["Fish 22 + Vegan 4"]
  })
}

test "a name that was pasted with an invisible character isn't a new name" {
  play(() => {
    k = gala()
    k.add_preparation("Jus", 20, [1, 0])
    expect k.add_preparation("Jus\u{200b}", 20, [0, 1]) fails e
      and e.message.starts_with("Jus is already on the list.")
    expect k.cora.send(Server.menus.add(k.id, "Be\u{ad}ef", 4)) fails e
      and e.message == "This banquet already has a menu with that name."
  })
}

// An earlier release let these be saved.
test "two preparations that already share a name can each keep it, but no third can take it" {
  var db = State {}
  names: List<(Text, values.Name)> = [("1", "Red wine"), ("2", "Red  wine"), ("3", "Dip")]
  for (id, name) in names {
    recipe = Recipe { name, batch_size: 20, per_guest: Map() }
    db.preparations.insert(id, Preparation { banquet_id: "gala", recipe })
  }

  refused =
    ["1", "2", "3", "new"].filter(id => check_name_is_free(db, "gala", id, "Red wine") fails _)
  expect refused == ["3", "new"]
}

// ## Renaming

test "the chef is asked before batches are counted under a new name, and the history has both" {
  play(() => {
    k = dinner()
    for at in 0..3 {
      k.bo.send(k.claiming("Jus"))
      k.mark_made(k.bo, at)
    }

    (tab, entries) = (k.open(k.chef), k.entries())
    tab.click("Edit Jus")
    tab.type("Name", "Vegan gravy")
    tab.click("Save")
    expect tab.is_visible("3 batches were started as Jus. Count them as Vegan gravy?")
    tab.click("Go back")
    expect k.board().lines[0].recipe.name == "Jus" and k.entries() == entries

    tab.click("Save")
    tab.click("Rename")
    expect on_card(tab, "Vegan gravy", ".legend .made") == ["3 made"]
    tab.click("Edit Vegan gravy")
    tab.type("Name", "Vegan Gravy")
    tab.click("Save")
    tab.click("History")
    expect tab.texts(css(".history .what"))[..3] == [
      "Chef renamed Vegan gravy to Vegan Gravy",
      "Chef renamed Jus to Vegan gravy",
      "bo marked a batch of Jus made",
    ]
  })
}

test "a batch that's claimed while the chef is renaming is asked about too" {
  play(() => {
    k = dinner()
    tab = k.open(k.chef)
    tab.click("Edit Jus")
    tab.type("Name", "Gravy")
    tab.type("Note for the cooks", "No meat")
    k.bo.send(k.claiming("Jus"))
    tab.click("Save")
    expect tab.is_visible("1 batch was started as Jus. Count it as Gravy?")
    k.cy.send(k.claiming("Jus"))
    scenarios.wait(15s)
    tab.click("Rename")
    refusal = "The batches of Jus have just changed. Save again to see how many there are."
    expect tab.is_visible(refusal) and k.line("Jus").recipe.note == ""

    tab.click("Save")
    expect tab.is_visible("2 batches were started as Jus. Count them as Gravy?")
    tab.click("Rename")
    expect on_card(tab, "Gravy", ".verdict, .note") == ["1 to start", "No meat"]
  })
}

test "a chef who agrees to a rename doesn't save over a note that was added meanwhile" {
  play(() => {
    k = dinner()
    k.bo.send(k.claiming("Jus"))
    tab = k.open(k.chef)
    tab.click("Edit Jus")
    tab.type("Name", "Gravy")
    tab.click("Save")
    k.edit_preparation("Jus", jus => { jus.note = "Contains celery" })
    scenarios.wait(15s)
    tab.click("Rename")
    expect k.board().lines[0].recipe.note == "Contains celery"
  })
}

test "the server refuses a rename that the chef wasn't asked about" {
  play(() => {
    k = dinner()
    k.bo.send(k.claiming("Jus"))
    saved = RecipeForm(k.line("Jus").recipe, k.board().menus)
    renaming = Edit.of(saved, RecipeForm { ..saved, name: "Gravy" })
    expect k.chef.send(Server.preparations.update(k.line("Jus").id, renaming)) fails e
      and e.kind is :invalid
  })
}
