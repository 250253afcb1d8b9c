// Scenes in which a menu is removed, and its own preparations go with it.
import calls { ExportCall, Seen }
import tasks
import test_tabs { BrowserTab, css }
import server/scenarios { TestClient, kill, start, wait }
import ./kitchen { Kitchen, dinner, march, on_card }
import ./main { play }
import ./menus
import ./people { invited }

with scenarios, test_tabs

const all_six: List<Text> = ["Jus", "Soup", "Rolls", "Stock", "Fumet", "Bones"]
const about_fish = "Remove Fish, and take Soup, Fumet and Bones off the list?"

// A dinner tomorrow, with 50 guests for beef and none for fish.
fn six_preparations() -> Kitchen {
  k = dinner()
  k.cora.send(Server.menus.add(k.id, "Fish", 0))
  k.add_preparation("Soup", 25, [0, 1])
  k.add_preparation("Rolls", 60, [1, 1])
  k.add_base("Stock", 40, [("Jus", 15), ("Soup", 20)])
  k.add_base("Fumet", 10, [("Soup", 5)])
  k.add_base("Bones", 2, [("Fumet", 3)])
  k
}

fn tick(k: Kitchen, menu: Str, preparation: Str) {
  at = k.menu_names().find(menu) else panic("no such menu")
  k.edit_preparation(preparation, form => { form.uses[at].is_used = true })
}

fn press_remove(k: Kitchen, person: TestClient, menu: Str) -> BrowserTab {
  tab = k.open(person, "counts")
  tab.click("Edit {menu}")
  tab.click("Remove menu")
  tab
}

fn agree(tab: BrowserTab, question: Str) {
  expect tab.is_visible(question)
  tab.click("Remove")
}

test "a chef is asked first, and the menu's own preparations only go if they agree" {
  play(() => {
    k = six_preparations()
    (board, earlier) = (k.board(), k.entries())
    tab = press_remove(k, k.chef, "Fish")
    expect tab.is_visible(about_fish)
    tab.press("escape")
    expect k.board() == board and k.entries() == earlier

    tab.click("Remove menu")
    agree(tab, about_fish)
    expect tab.texts(css(".counts strong")) == ["Beef"] and tab.count(css("dialog")) == 0
    kill()
    start([])
    list = k.open(k.bo)
    expect list.texts(css("article h3")) == ["Jus", "Rolls", "Stock"]
    expect on_card(list, "Stock", ".demand") == ["45 portions, in batches of 40"]
    expect list.texts(css(".stats dd")) == ["6", "0", "0", "0"]
    list.click("History")
    expect list.texts(css(".history .what"))[..5] == [
      "Chef took Bones off the list",
      "Chef took Fumet off the list",
      "Chef took Soup off the list",
      "Chef removed the menu Fish",
      "Chef put Bones on the list",
    ]
  })
}

test "a coordinator takes nothing off, and what she leaves unused stays with its bases" {
  play(() => {
    k = six_preparations()
    _ = press_remove(k, k.cora, "Fish")
    expect k.menu_names() == ["Beef"] and k.preparation_names() == all_six

    k.set_counts([0])
    agree(press_remove(k, k.chef, "Beef"), "Remove Beef, and take Jus and Rolls off the list?")
    expect k.menu_names().is_empty()
      and k.preparation_names() == ["Soup", "Stock", "Fumet", "Bones"]
  })
}

test "the card of one that she leaves unused is covered, and shows no room" {
  play(() => {
    k = dinner()
    k.set_counts([0])
    _ = press_remove(k, k.cora, "Beef")
    expect on_card(k.open(k.bo), "Jus", ".demand, .verdict, .sources, .room")
      == ["0 portions, in batches of 20", "Covered", "No menu uses this any more."]
  })
}

test "a menu with no guests keeps a base on the list, until it's removed too" {
  play(() => {
    k = six_preparations()
    k.chef.send(Server.menus.add(k.id, "Staff", 0))
    tick(k, "Staff", "Fumet")
    agree(press_remove(k, k.chef, "Fish"), "Remove Fish, and take Soup off the list?")
    expect k.preparation_names() == ["Jus", "Rolls", "Stock", "Fumet", "Bones"]
    agree(press_remove(k, k.chef, "Staff"), "Remove Staff, and take Fumet and Bones off the list?")
    expect k.preparation_names() == ["Jus", "Rolls", "Stock"]
  })
}

test "a chef isn't asked if no preparation would go" {
  play(() => {
    k = six_preparations()
    k.chef.send(Server.menus.add(k.id, "Children", 0))
    tick(k, "Children", "Rolls")
    _ = press_remove(k, k.chef, "Children")
    expect k.menu_names() == ["Beef", "Fish"] and k.preparation_names() == all_six
  })
}

test "removing a copy's menus empties its list, and leaves the original as it was" {
  play(() => {
    k = six_preparations()
    board = k.board()
    other = k.on_copy()
    agree(press_remove(other, k.chef, "Beef"), "Remove Beef, and take Jus off the list?")
    expect other.preparation_names() == all_six[1..]
    question = "Remove Fish, and take Soup, Rolls, Stock, Fumet and Bones off the list?"
    agree(press_remove(other, k.chef, "Fish"), question)
    expect other.preparation_names().is_empty() and k.board() == board
  })
}

test "without its short rib and halibut, the sample has no sauces or stock" {
  play(() => {
    k = dinner().on_sample()
    k.set_counts([0, 0])
    question = "Remove Short rib, and take Red wine jus and Brown stock off the list?"
    agree(press_remove(k, k.chef, "Short rib"), question)
    agree(press_remove(k, k.chef, "Halibut"), "Remove Halibut, and take Beurre blanc off the list?")
    expect k.preparation_names()
      == ["Potato gratin", "Dinner rolls", "Mushroom duxelles", "Poached pears"]
  })
}

test "a preparation that has a batch stays with its bases, and the rest still go" {
  play(() => {
    k = six_preparations()
    k.set_counts([50, 10])
    k.bo.send(k.claiming("Fumet"))
    k.set_counts([50, 0])
    expect k.portions() == [50, 0, 50, 45, 0, 3]
    agree(press_remove(k, k.chef, "Fish"), "Remove Fish, and take Soup off the list?")
    expect k.preparation_names() == ["Jus", "Rolls", "Stock", "Fumet", "Bones"]
    expect k.portions() == [50, 50, 45, 0, 3] and k.cooks() == ["bo"]
  })
}

test "taking off a single preparation leaves its bases" {
  play(() => {
    k = six_preparations()
    k.remove_preparation("Soup")
    expect k.preparation_names() == ["Jus", "Rolls", "Stock", "Fumet", "Bones"]
  })
}

// ## While the question is open

const has_changed = "What would go with Fish has just changed, so nothing was removed. Try again."

// Agreeing has to show this message, and save nothing.
fn expect_refusal(k: Kitchen, tab: BrowserTab, has_caught_up: Bool, message: Str) {
  if has_caught_up { wait(15s) }
  (board, earlier) = (k.board(), k.entries())
  agree(tab, about_fish)
  expect tab.is_visible(message)
  expect k.board() == board and k.entries() == earlier
}

test "agreeing removes nothing if another chef has found a use for one of them" {
  play(() => {
    k = six_preparations()
    tab = press_remove(k, invited("di", :chef).0, "Fish")
    tick(k, "Beef", "Bones")
    expect_refusal(k, tab, each(false, true), has_changed)
    tab.click("Remove menu")
    agree(tab, "Remove Fish, and take Soup and Fumet off the list?")
    expect k.preparation_names() == ["Jus", "Rolls", "Stock", "Bones"]
    expect on_card(k.open(k.bo), "Bones", ".demand, .verdict")
      == ["50 portions, in batches of 2", "25 to start"]
  })
}

test "nor if the menu has been given guests" {
  play(() => {
    k = six_preparations()
    tab = press_remove(k, k.chef, "Fish")
    k.set_counts([50, 10])

    // The server refuses it, unless the page has heard first.
    (has_caught_up, why) = each(
      (false, "That didn't go through, because this has changed since you saw it."),
      (true, "That wasn't saved, because this has changed since you opened it."),
    )

    expect_refusal(k, tab, has_caught_up, "{why} Please check it and try again.")
    expect tab.is_visible("To remove this menu, first save its count as 0.")
    expect not tab.is_visible("Remove menu")
    expect k.guests() == [50, 10] and k.preparation_names() == all_six
  })
}

type Meanwhile = one_more | renamed | replaced | claimed | demoted

test "nor if more or other ones would go, or one has a batch, or they're no longer a chef" {
  play(() => {
    k = six_preparations()
    (di, di_id) = invited("di", :chef)
    tab = press_remove(k, di, "Fish")
    match each(Meanwhile.all) {
      :one_more => k.add_preparation("Lemon", 10, [0, 1])
      :renamed => k.edit_preparation("Soup", form => { form.name = "Chowder" })
      :replaced => {
        k.remove_preparation("Bones")
        k.add_base("Bones", 2, [("Fumet", 3)])
      }
      :claimed => {
        k.set_counts([50, 10])
        k.bo.send(k.claiming("Soup"))
        k.set_counts([50, 0])
      }
      :demoted => k.chef.send(Server.people.set_role(di_id, :coordinator))
    }

    expect_refusal(k, tab, false, has_changed)
  })
}

test "a change that leaves the same ones going doesn't stop it" {
  play(() => {
    k = six_preparations()
    tab = press_remove(k, k.chef, "Fish")
    k.edit_preparation("Soup", form => { form.note = "No cream" })
    k.set_counts([70, 0])
    k.bo.send(k.claiming("Stock"))
    wait(15s)
    agree(tab, about_fish)
    expect k.preparation_names() == ["Jus", "Rolls", "Stock"]
  })
}

test "nothing is taken off if someone else has removed the menu" {
  play(() => {
    k = six_preparations()
    tab = press_remove(k, k.chef, "Fish")
    k.remove_menu(k.cora, "Fish")
    if each(false, true) {
      wait(15s)
      expect tab.is_visible("This page changed before you could answer “{about_fish}”")
    } else {
      expect_refusal(k, tab, false, "That menu has been removed.")
    }

    expect k.preparation_names() == all_six
  })
}

test "the server refuses a chef who wasn't asked, and a coordinator who names preparations" {
  play(() => {
    k = six_preparations()
    expect k.remove_menu(k.chef, "Fish") fails e and e.message == has_changed
    expect k.cora.send(k.agreeing_to_remove("Fish")) fails e and e.message == has_changed
    expect k.menu_names() == ["Beef", "Fish"] and k.preparation_names() == all_six
  })
}

test "of a chef who removes a menu and one who finds a use for its base, just one is accepted" {
  play(() => {
    k = six_preparations()
    (di, _) = invited("di", :chef)
    (removing, linking) = (k.agreeing_to_remove("Fish"), k.linking("Bones", "Jus", 1))
    replies = simulate(only: [], () => tasks.map_index(2, i => {
      if i == 0 { k.chef.post_call(removing) } else { di.post_call(linking) }
    }))

    expect replies.count(reply => reply.status() == 200) == 1
    expect (k.menu_names(), k.preparation_names())
      == if replies[0].status() == 200 {
        (["Beef"], ["Jus", "Rolls", "Stock"])
      } else {
        (["Beef", "Fish"], all_six)
      }
  })
}

test "if the reply is lost, they're taken off once and the chef isn't told otherwise" {
  play(() => {
    k = six_preparations()
    earlier = k.entries()
    tab = press_remove(k, k.chef, "Fish")
    tab.set_network(:lost_reply(1))
    agree(tab, about_fish)
    wait(1m)
    expect k.preparation_names() == ["Jus", "Rolls", "Stock"]
      and k.entries().size == earlier.size + 4
    expect tab.texts(css(".counts strong")) == ["Beef"] and tab.count(css("[role=alert]")) == 0
  })
}
