// Scenes with chains of bases whose figures come near the limit.
import calls { Seen }
import test_tabs { css }
import server/scenarios
import ../share/limit
import ../share/values { PerBatch }
import ./kitchen { Kitchen, dinner_with_stock, gala, on_card }
import ./main { play }
import ./preparations

with scenarios, test_tabs

// A chain of four in batches of 1. Each of one guest's portions of A takes 100,000 of B, each of
// those takes 100,000 of C, and each of those takes `last` of D.
fn chain(last: PerBatch) -> Kitchen {
  k = gala()
  k.set_counts([1])
  k.add_preparation("A", 1, [1, 0])
  k.add_base("B", 1, [("A", 100_000)])
  k.add_base("C", 1, [("B", 100_000)])
  k.add_base("D", 1, [("C", last)])
  k
}

test "each change to a huge chain is refused with a reason, or leaves every figure exact" {
  play(() => {
    k = dinner_with_stock()
    k.add_preparation("A", 1, [100, 0])
    k.add_base("B", 1, [("A", 100_000)])
    k.add_base("C", 1, [("B", 100_000)])
    expect k.add_base("D", 1, [("C", 100_000)]) fails e and e.message == limit.refusal()
    expect k.set_counts([100_000]) fails e and e.message == limit.refusal()
    expect k.portions() == [50, 30, 85, 5_000, 500_000_000, 50_000_000_000_000]

    // With no guests, the whole chain can be listed.
    k.set_counts([0])
    k.add_base("D", 1, [("C", 100_000)])
    expect k.set_counts([each(1, 100_000)]) fails e and e.message == limit.refusal()
    expect k.open(k.bo).texts(css(".stats dd"))[0] == "3"
    expect k.bo.open_tab("/").texts(css(".badge")) == ["3 batches to start"]
  })
}

test "the screens are exact just under the limit, and an edit can't pass it" {
  play(() => {
    k = chain(99_998)
    expect on_card(k.open(k.bo), "D", ".demand")
      == ["999,980,000,000,000 portions, in batches of 1"]
    expect k.open(k.bo).texts(css(".stats dd"))[0] == "999,990,000,100,001"
    expect k.bo.open_tab("/").texts(css(".badge")) == ["999,990,000,100,001 batches to start"]
    expect k.chef.send(k.linking("D", "C", 99_999)) fails e and e.message == limit.refusal()
    expect k.edit_preparation("A", typed => { typed.uses[0].portions = 2 }) fails e
      and e.message == limit.refusal()
  })
}

test "the preview of a count that's too large says so, and goes on working" {
  play(() => {
    k = chain(40_000)
    tab = k.open(k.cora, "counts")
    tab.type("Guests for Beef", "100000")
    expect tab.texts(css(".preview [role=status]")) == [limit.refusal()]
    tab.click("Save counts")
    expect k.guests() == [1, 22]
    tab.type("Guests for Beef", "2")
    expect tab.texts(css(".effects li"))[3] == "D +400,000,000,000,000 batches"
    tab.click("Save counts")
    expect k.open(k.bo).texts(css(".latest li"))[3] == "D +400,000,000,000,000 batches"
  })
}

test "a batch can always be thrown out, since it's only claimed if there's room for that" {
  play(() => {
    k = chain(40_000)
    k.bo.send(k.claiming("A"))
    k.cy.send(k.claiming("B"))
    expect k.set_counts([2]) fails e and e.message == limit.refusal()
    k.mark_made(k.bo, 0)
    k.remove_batch(k.bo, 0)
    expect k.portions() == [1, 200_000, 20_000_000_000, 800_000_000_000_000]

    expect k.bo.send(k.claiming("A")) fails e and e.message == limit.refusal()
    k.chef.send(Server.preparations.clear_lost(k.line("B").id, Seen.of(100_000)))
    k.bo.send(k.claiming("A"))
  })
}
