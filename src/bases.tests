// Scenes in which one preparation goes into another.
import calls { Seen }
import tasks
import test_tabs { BrowserTab, css }
import server/scenarios { wait }
import ../share/recipe_form { BatchUse, RecipeForm }
import ./kitchen { Kitchen, dinner, dinner_with_stock, on_card }
import ./main { play }
import ./people
import ./preparations

with scenarios, test_tabs

fn stock(tab: BrowserTab, parts: Str) -> List<Text> { on_card(tab, "Stock", parts) }
fn rooms(tab: BrowserTab) -> List<Text> { tab.texts(css(".menus small")) }

test "a base is wanted for every batch that uses it, and is claimed by the old rules" {
  play(() => {
    k = dinner_with_stock()
    tab = k.open(k.bo)
    expect stock(tab, ".demand, .verdict") == ["85 portions, in batches of 40", "3 to start"]
    expect tab.texts(css(".stats dd")) == ["8", "0", "0", "0"]
    expect k.bo.open_tab("/").texts(css(".badge")) == ["8 batches to start"]
    expect rooms(tab) == ["Room for 10 more guests", "Room for 20 more guests"]

    for _ in 0..3 { tab.click("Claim a batch of Stock") }
    expect stock(tab, ".verdict, .surplus") == ["Covered", "Surplus of 35 portions"]
    expect k.cy.send(k.claiming("Stock")) fails e
      and e.message.starts_with("No more Stock is needed.")
  })
}

test "a count's preview, notice and history allow for bases, and a removal drops its link" {
  play(() => {
    k = dinner_with_stock()
    tab = k.open(k.cora, "counts")
    tab.type("Guests for Beef", "100")
    expect tab.texts(css(".effects li")) == ["Jus +2 batches"]
    tab.type("Guests for Beef", "101")
    effects: List<Text> = ["Jus +3 batches", "Stock +1 batch"]
    expect tab.texts(css(".effects li")) == effects
    tab.click("Save counts")
    expect k.open(k.bo).texts(css(".latest .effects li")) == effects
    expect k.open(k.bo, "history").texts(css(".history .effects li")) == effects
    expect k.portions() == [101, 30, 130]

    k.remove_preparation("Soup")
    expect k.portions() == [101, 90]

    // A new soup is another preparation.
    k.add_preparation("Soup", 25, [0, 1])
    expect k.portions() == [101, 90, 30]
  })
}

test "batches to spare still need their base, until they're given back" {
  play(() => {
    k = dinner_with_stock()
    k.claim_three(k.bo, "Jus")
    k.claim_three(k.cy, "Stock")
    k.set_counts([20])
    (tab, mine) = (k.open(k.bo), k.cy.open_tab("/mine"))
    expect k.cooks() == ["bo", "bo", "bo", "cy", "cy", "cy"]
    expect on_card(tab, "Jus", ".surplus")
      == ["Surplus of 40 portions, with 2 whole batches to spare"]
    expect stock(tab, ".demand, .surplus")
      == ["85 portions, in batches of 40", "Surplus of 35 portions"]
    expect mine.count(css("p.warning")) == 0

    k.remove_batch(k.bo, 0)
    wait(15s)
    expect stock(tab, ".demand, .surplus")
      == ["70 portions, in batches of 40", "Surplus of 50 portions, with 1 whole batch to spare"]
    expect mine.count(
      css(
        "p.warning",
        text: "The kitchen now has 1 batch more than it needs. If you haven't begun, you could give one back.",
      )
    ) == 3
  })
}

test "the list of banquets shows a base to start, even once the guests have all gone" {
  play(() => {
    k = dinner_with_stock()
    k.claim_three(k.bo, "Jus")
    k.set_counts([0, 0])
    expect k.bo.open_tab("/").texts(css(".badge")) == ["2 batches to start"]
  })
}

test "a new amount applies to the batches that are started, and a rename keeps the link" {
  play(() => {
    k = dinner_with_stock()
    k.claim_three(k.bo, "Jus")
    k.claim_three(k.cy, "Stock")
    _ = k.chef.send(k.linking("Stock", "Jus", 30))
    expect k.open(k.bo, "history").texts(css(".history .what"))[0] == "Chef edited Stock"
    k.edit_preparation("Soup", soup => { soup.name = "Bisque" })
    expect k.portions() == [50, 30, 130] and k.cooks().size == 6
  })
}

// Each guest on Fish gets a portion of stock too, and a batch of that takes three of bones.
fn with_bones() -> Kitchen {
  k = dinner_with_stock()
  k.edit_preparation("Stock", typed => { typed.uses[1].is_used = true })
  k.add_base("Bones", 2, [("Stock", 3)])
  k
}

test "a base can have guests of its own, and a base of its own" {
  play(() => {
    k = with_bones()
    tab = k.open(k.bo)
    expect k.portions() == [50, 30, 115, 9] and on_card(tab, "Bones", ".verdict") == ["5 to start"]
    expect rooms(tab) == ["Room for 10 more guests", "Room for 5 more guests"]
    k.set_counts([50, 36])
    wait(15s)
    expect tab.texts(css(".verdict")) == ["3 to start", "2 to start", "4 to start", "6 to start"]
  })
}

const is_loop = "A preparation can't go into itself, and this would put"

test "a loop is refused, saying why" {
  play(() => {
    k = with_bones()
    expect k.chef.send(k.linking("Jus", "Bones", 1)) fails e
      and e.message == "{is_loop} Jus into Bones into Stock into Jus."
    expect k.chef.send(k.linking("Stock", "Stock", 1)) fails e
      and e.message == "{is_loop} Stock into Stock."
    expect k.portions() == [50, 30, 115, 9]
  })
}

test "of two chefs who would make a loop between them, just one is accepted" {
  play(() => {
    k = dinner_with_stock()
    chefs = [copy k.chef, people.invited("di", :chef).0]
    links = [k.linking("Jus", "Soup", 10), k.linking("Soup", "Jus", 10)]
    replies = simulate(only: [], () => tasks.map_index(2, i => chefs[i].post_call(links[i])))
    expect replies.count(reply => reply.status() == 200) == 1
    expect k.portions() == if replies[0].status() == 200 { [70, 30, 100] } else { [50, 60, 105] }
  })
}

test "a preparation can't go into another banquet's, or one that has gone" {
  play(() => {
    k = dinner_with_stock()
    other = k.on_sample()
    preparation_id = each(other.line("Red wine jus").id, k.line("Soup").id)
    k.remove_preparation("Soup")
    users = [BatchUse { preparation_id, portions: 1 }]
    typed = RecipeForm { name: "Roux", batch_size: 5, uses: [], users }
    expect k.chef.send(Server.preparations.add(k.id, typed)) fails e
      and e.message == "Tick at least one menu or preparation that uses it."
  })
}

test "saving a base as it was changes nothing, even if a preparation that used it has gone" {
  play(() => {
    k = dinner_with_stock()
    k.remove_preparation("Soup")
    k.edit_preparation("Stock", _ => {})
    expect k.entries()[0].event == :preparation_removed("Soup")
  })
}

// ## The form and the cards

test "the chef ticks the preparations that use a base, and both cards say so" {
  play(() => {
    k = dinner()
    tab = k.open_new_preparation()
    tab.type("Name", "Stock")
    tab.type("Portions that one batch makes", "40")
    tab.click("Jus")
    for amount in ["", "0", "100001"] {
      tab.type("Portions per batch of Jus", amount)
      tab.click("Add to the list")
      expect k.portions() == [50] and tab.count(css(".field-error")) == 1
    }

    tab.type("Portions per batch of Jus", "100000")
    tab.click("Add to the list")
    expect stock(tab, ".demand, .sources, .takes")
      == ["300,000 portions, in batches of 40", "Jus 3 batches × 100,000"]
    expect on_card(tab, "Jus", ".takes, .room")
      == ["Each batch takes 100,000 portions of Stock", "Room for 10 more guests"]
  })
}

test "a base's card shows where its portions go, and no room while it's a base" {
  play(() => {
    k = with_bones()
    k.add_base("Roux", 10, [("Soup", 1)])
    tab = k.open(k.chef)
    expect stock(tab, ".sources, .takes, .room") == [
      "Fish 30 + Jus 3 batches × 15 + Soup 2 batches × 20",
      "Each batch takes 3 portions of Bones",
    ]

    expect on_card(tab, "Soup", ".takes")
      == ["Each batch takes 20 portions of Stock and 1 portion of Roux"]
    k.remove_preparation("Roux")
    k.remove_preparation("Jus")
    wait(15s)
    tab.click("Edit Stock")
    expect tab.texts(css(".user label:first-child")) == ["Soup", "Bones"]
    expect tab.value("Portions per batch of Soup") == "20"
    tab.type("Portions per batch of Soup", "")
    tab.click("Soup")
    tab.click("Save")
    expect stock(tab, ".sources, .room") == ["Fish 30", "Room for 10 more guests"]
    expect on_card(tab, "Soup", ".takes").is_empty()
  })
}

test "the form says why a loop is refused, and keeps what was typed" {
  play(() => {
    k = dinner_with_stock()
    tab = k.open(k.chef)
    tab.click("Edit Jus")
    tab.click("Stock")
    tab.type("Portions per batch of Stock", "2")
    tab.click("Save")
    expect tab.is_visible("{is_loop} Jus into Stock into Jus.")
    expect tab.value("Portions per batch of Stock") == "2"
  })
}

test "a form is saved at the first press, after another chef has added and removed preparations" {
  play(() => {
    k = dinner_with_stock()
    k.add_preparation("Gravy", 10, [1, 0])
    tab = k.open(k.chef)
    tab.click("Edit Stock")
    tab.click("Gravy")
    k.remove_preparation("Gravy")
    k.add_preparation("Risotto", 10, [0, 1])
    wait(15s)
    tab.click("Risotto")
    tab.type("Portions per batch of Risotto", "7")
    tab.click("Save")
    expect stock(tab, ".sources")
      == ["Jus 3 batches × 15 + Soup 2 batches × 20 + Risotto 3 batches × 7"]
  })
}

test "a chef doesn't save over an amount that another has changed meanwhile" {
  play(() => {
    k = dinner_with_stock()
    tab = k.open(k.chef)
    tab.click("Edit Stock")
    tab.type("Portions per batch of Jus", "10")
    _ = k.chef.send(k.linking("Stock", "Soup", 25))
    wait(15s)
    tab.click("Save")
    expect k.portions() == [50, 30, 95] and tab.value("Portions per batch of Soup") == "25"
    wait(1s)
    tab.click("Save")
    expect k.portions() == [50, 30, 80]
  })
}

test "two chefs who tick the same preparation are asked which amount to keep" {
  play(() => {
    k = dinner_with_stock()
    k.add_preparation("Gravy", 10, [1, 0])
    tab = k.open(k.chef)
    tab.click("Edit Stock")
    tab.click("Gravy")
    tab.type("Portions per batch of Gravy", "2")
    _ = k.chef.send(k.linking("Stock", "Gravy", 1))
    wait(15s)
    tab.click("Save")
    expect k.portions() == [50, 30, 90, 50]
    tab.click("Keep mine")
    wait(1s)
    tab.click("Save")
    expect k.portions() == [50, 30, 95, 50]
  })
}

// ## Waiting

fn all_verdicts(k: Kitchen) -> List<Text> { k.open(k.cora).texts(css(".verdict")) }

test "a claim waits for a base that isn't covered, and can be made all the same" {
  play(() => {
    k = dinner_with_stock()
    k.bo.send(k.claiming("Jus"))
    expect all_verdicts(k) == ["2 to start", "2 to start", "3 to start"]
    for _ in 0..2 { k.bo.send(k.claiming("Jus")) }
    expect all_verdicts(k) == ["Waiting for Stock", "2 to start", "3 to start"]
    k.claim_three(k.cy, "Stock")
    expect all_verdicts(k) == ["Covered", "2 to start", "Covered"]
    k.set_disabled("cy", true)

    tab = k.open(k.bo)
    for number in 1..=3 {
      expect on_card(tab, "Jus", ".verdict") == ["Waiting for Stock"]
      tab.click("Mark made: Jus batch {number}")
    }

    expect all_verdicts(k) == ["Covered", "2 to start", "3 batches to check"]
  })
}

test "a base that's waiting isn't covered either, and a card names each that it waits for" {
  play(() => {
    k = dinner_with_stock()
    k.add_base("Bones", 9, [("Stock", 3)])
    k.add_base("Roux", 9, [("Jus", 1)])
    k.claim_three(k.bo, "Jus")
    k.claim_three(k.cy, "Stock")
    expect all_verdicts(k)[..3] == ["Waiting for Stock and Roux", "2 to start", "Waiting for Bones"]
    for at in 3..6 { k.mark_made(k.cy, at) }
    expect all_verdicts(k)[..3] == ["Waiting for Roux", "2 to start", "Covered"]

    // A batch to check matters more.
    k.set_disabled("bo", true)
    expect all_verdicts(k)[0] == "3 batches to check"
  })
}

test "a canceled banquet's cards wait for nothing and show no room, until it's restored" {
  play(() => {
    k = dinner()
    k.add_base("Stock", 40, [("Jus", 15)])
    k.claim_three(k.bo, "Jus")
    tab = k.open(k.bo)
    first_total = css(".stats div:first-child > *")
    for is_canceled in [false, true, false] {
      k.set_canceled(k.cora, is_canceled)
      wait(15s)
      shown = tab.texts(first_total) + tab.texts(css(".verdict, .room")) + rooms(tab)
      if is_canceled {
        expect shown == ["Not started", "2"]
      } else {
        room = "Room for 10 more guests"
        expect shown == ["Batches to start", "2", "Waiting for Stock", room, "2 to start", room]
      }
    }
  })
}
