// Scenes in which a batch is thrown out, with the bases that went into it.
import calls { ExportCall, Seen }
import tasks
import test_tabs { css }
import server/scenarios { kill, start, wait }
import ./batches
import ./kitchen { Kitchen, dinner_with_stock, march, on_card }
import ./main { play }
import ./preparations

with scenarios, test_tabs

// Bo has made three batches of jus, and Cy three of stock.
fn cooked() -> Kitchen {
  k = dinner_with_stock()
  k.claim_three(k.bo, "Jus")
  k.claim_three(k.cy, "Stock")
  for at in 0..6 { k.mark_made(k.chef, at) }
  k
}

// Throws out the preparation's oldest batch, or gives it back if it isn't made.
fn drop_one(k: Kitchen, name: Str) {
  id = k.line(name).id
  at = k.board().batches.find_where(it => it.preparation_id == id) else panic("it has none")
  k.remove_batch(k.chef, at)
}

fn clearing(k: Kitchen) -> ExportCall<()> {
  stock = k.line("Stock")
  Server.preparations.clear_lost(stock.id, Seen.of(stock.lost))
}

fn stock_card(k: Kitchen) -> List<Text> {
  on_card(k.open(k.bo), "Stock", ".demand, .verdict, .sources")
}

const for_batches = "Jus 3 batches × 15 + Soup 2 batches × 20"

test "a batch that's thrown out has used up its base, until a chef clears that" {
  play(() => {
    k = cooked()
    k.remove_batch(k.bo, 0)
    expect on_card(k.open(k.bo), "Jus", ".verdict") == ["1 to start"]
    expect stock_card(k) == ["100 portions, in batches of 40", "Covered", "{for_batches} + 15 lost"]

    for _ in 0..2 { drop_one(k, "Jus") }
    if each(false, true) {
      kill()
      start([])
    }

    expect stock_card(k)
      == ["130 portions, in batches of 40", "1 to start", "{for_batches} + 45 lost"]
    for person in [copy k.bo, copy k.cora] {
      expect not k.open(person).is_visible("Clear lost portions of Stock")
      expect person.send(clearing(k)) fails e and e.kind is :forbidden
    }

    tab = k.open(k.chef)
    for button in ["Clear lost portions of Stock", "Keep them"] { tab.click(button) }
    expect k.line("Stock").lost == 45
    for button in ["Clear lost portions of Stock", "Clear"] { tab.click(button) }
    expect stock_card(k) == ["85 portions, in batches of 40", "Covered", for_batches]
    expect not tab.is_visible("Clear lost portions of Stock")
    tab.click("History")
    expect tab.texts(css(".history .what"))[0] == "Chef cleared 45 lost portions of Stock"
  })
}

test "a base that's started afresh has none lost" {
  play(() => {
    k = cooked()
    for name in ["Jus", "Jus", "Jus", "Stock", "Stock"] { drop_one(k, name) }
    expect k.line("Stock").lost == 45
    if each(false, true) { k.mark_made(k.cy, 0, is_made: false) }
    drop_one(k, "Stock")
    expect stock_card(k) == ["85 portions, in batches of 40", "3 to start", for_batches]
    k.cy.send(k.claiming("Stock"))
    expect k.portions() == [50, 30, 85]
  })
}

test "nothing is lost by giving a claim back, or from a base that has no batches" {
  play(() => {
    k = dinner_with_stock()
    k.claim_three(k.bo, "Jus")
    k.mark_made(k.bo, 0)
    drop_one(k, "Jus")
    k.cy.send(k.claiming("Stock"))
    drop_one(k, "Jus")
    expect k.portions() == [50, 30, 85]
  })
}

test "each direct base loses what a batch takes now, and their own bases lose nothing" {
  play(() => {
    k = cooked()
    k.add_base("Roux", 10, [("Jus", 2)])
    k.add_base("Bones", 2, [("Stock", 3)])
    for name in ["Roux", "Bones"] { k.cy.send(k.claiming(name)) }
    _ = k.chef.send(k.linking("Stock", "Jus", 21))
    drop_one(k, "Jus")
    expect k.board().lines.map(line => Int(line.lost)) == [0, 0, 21, 2, 0]

    // The bones are for a fourth batch of stock too.
    expect k.portions() == [50, 30, 124, 8, 12]
  })
}

test "lost portions stay if the link changes or goes, and a copy has none" {
  play(() => {
    k = cooked()
    for _ in 0..3 { drop_one(k, "Jus") }
    _ = k.chef.send(k.linking("Stock", "Jus", 1))
    expect k.portions() == [50, 30, 88]
    for name in ["Jus", "Soup"] { k.remove_preparation(name) }
    expect stock_card(k) == ["45 portions, in batches of 40", "Covered", "45 lost"]
    expect k.on_copy().portions() == [0]
  })
}

test "a chef clears only the lost portions that they saw" {
  play(() => {
    k = cooked()
    drop_one(k, "Jus")
    tab = k.open(k.chef)
    tab.click("Clear lost portions of Stock")
    drop_one(k, "Jus")
    wait(15s)
    tab.click("Clear")
    expect k.line("Stock").lost == 30
  })
}

test "portions that are lost just as a chef clears the others are kept" {
  play(() => {
    k = cooked()
    drop_one(k, "Jus")
    calls_made = [clearing(k), Server.batches.remove(Seen.of(k.stage(0)))]
    people = [copy k.chef, copy k.bo]
    replies = simulate(only: [], () => tasks.map_index(2, i => people[i].post_call(calls_made[i])))
    expect replies[1].status() == 200
    expect k.line("Stock").lost == if replies[0].status() == 200 { 15 } else { 30 }
  })
}

test "a canceled banquet's batch loses its base too, but nobody clears that until it's restored" {
  play(() => {
    k = cooked()
    k.set_canceled(k.cora, true)
    drop_one(k, "Jus")
    expect k.chef.send(clearing(k)) fails e and e.kind is :invalid
    expect k.line("Stock").lost == 15
  })
}
