import test_tabs { css }
import server/scenarios
import ./account { signed_in }
import ./kitchen { dinner_with_stock, gala, march, on_card }
import ./main { play }

with scenarios, test_tabs

test "the chef of a new kitchen loads a sample" {
  play(() => {
    tab = signed_in("admin").open_tab("/")
    tab.click("Load a sample banquet")

    // The portions are 84, 46, 139, 305, 18 and 148, and the jus takes 75 of stock.
    expect tab.texts(css(".verdict strong")) == ["3", "2", "6", "6", "1", "4", "2"]
    expect on_card(tab, "Brown stock", ".sources") == ["Red wine jus 3 batches × 25"]
  })
}

test "the example in README.md runs as it's shown" {
  play(() => {
    tab = signed_in("admin").open_tab("/")
    tab.click("Load a sample banquet")
    jus = "Red wine jus"
    expect on_card(tab, jus, ".demand, .verdict") == ["84 portions, in batches of 30", "3 to start"]
    tab.click("Claim a batch of {jus}")
    expect on_card(tab, jus, ".verdict, .room") == ["2 to start", "Room for 6 more guests"]

    tab.click("Guest counts")
    tab.type("Guests for Short rib", "100")
    extra = [jus, "Potato gratin", "Poached pears", "Brown stock"].map(name => "{name} +1 batch")
    expect tab.texts(css(".preview .effects li")) == extra
    for button in ["Save counts", "Prep list"] { tab.click(button) }
    expect tab.has_text(css(".latest"), "Chef changed Short rib from 84 to 100")
    expect tab.texts(css(".latest .effects li")) == extra
    expect on_card(tab, jus, ".demand, .verdict, .batch strong")
      == ["100 portions, in batches of 30", "3 to start", "You"]
  })
}

test "a copy has the menus and preparations, but no guests and no batches" {
  play(() => {
    k = gala()
    k.add_preparation("Rolls", 40, [2, 1])
    k.bo.send(k.claiming("Rolls"))
    tab = k.open(k.chef)
    tab.click("More")
    tab.click("Copy as a new banquet")
    tab.type("Name", "Spring ball")
    tab.type("Date", "2027-04-10")
    tab.click("Add banquet")
    expect tab.title() == "Spring ball" and tab.value("Guests for Fish") == "0"

    tab.type("Guests for Beef", "21")
    tab.click("Save counts")
    tab.click("Prep list")
    expect on_card(tab, "Rolls", ".sources, .verdict") == ["2 to start", "Beef 21 × 2 + Fish 0"]
    expect k.guests() == [50, 22] and k.cooks() == ["bo"]
  })
}

test "a copy links its own preparations" {
  play(() => {
    k = dinner_with_stock()
    k.add_preparation("Gravy", 10, [1, 0])
    _ = k.chef.send(k.linking("Stock", "Gravy", 1))
    k.remove_preparation("Gravy")
    k.claim_three(k.bo, "Stock")
    second = k.on_copy()
    second.set_counts([20])
    expect on_card(second.open(k.bo), "Stock", ".demand, .verdict, .sources")
      == ["15 portions, in batches of 40", "1 to start", "Jus 1 batch × 15 + Soup 0 batches × 20"]
    expect k.portions() == [50, 30, 85]
  })
}

test "only a chef copies a banquet or loads the sample" {
  play(() => {
    k = gala()
    person = each(copy k.bo, copy k.cora)
    copying = Server.templates.copy_banquet(k.id, Details { name: "Ball", date: march(9) })
    expect person.send(copying) fails e and e.kind is :forbidden
    expect person.send(Server.templates.add_sample()) fails e and e.kind is :forbidden
  })
}
