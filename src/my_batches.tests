import test_tabs { css }
import server/scenarios { wait }
import ./kitchen { Kitchen, dinner, gala }
import ./main { play }

with scenarios, test_tabs

test "a cook sees only their own unfinished batches, and finishes them from there" {
  play(() => {
    k = gala()
    k.add_preparation("Jus", 20, [1, 0])
    k.add_preparation("Butter", 15, [0, 1])
    k.bo.send(k.claiming("Jus"))
    k.cy.send(k.claiming("Jus"))
    k.bo.send(k.claiming("Butter"))
    tab = k.bo.open_tab("/")
    tab.click("My batches")
    expect tab.texts(css("li :is(h2, p)"))
      == ["Jus", "20 portions for Gala, Mar 6", "Butter", "15 portions for Gala, Mar 6"]

    tab.click("Mark made: Jus batch 1")
    expect tab.texts(css("li h2")) == ["Butter"] and k.stage(0).is_made
    tab.click("Undo")
    expect tab.texts(css("li h2")) == ["Jus", "Butter"] and not k.stage(0).is_made
    tab.click("Mark made: Jus batch 1")
    tab.click("Give back Butter batch 1")
    tab.click("Give back")
    expect tab.is_visible("You have nothing on the go.") and k.cooks() == ["bo", "cy"]
  })
}

test "a cook is warned when their batch may no longer be wanted" {
  play(() => {
    k = gala()
    k.add_preparation("Jus", 20, [1, 0])
    for cook in [copy k.bo, copy k.cy] { cook.send(k.claiming("Jus")) }
    k.set_counts([21])
    tab = k.bo.open_tab("/mine")
    expect tab.count(css("p.warning")) == 0

    k.set_counts([20])
    wait(15s)
    expect tab.has_text(css("p.warning"), "The kitchen now has 1 batch more than it needs.")
    k.set_canceled(k.cora, true)
    wait(15s)
    expect tab.texts(css("p.warning")) == ["This banquet is canceled."]
  })
}

test "a cook isn't told to give back a sound claim while the only extra batch is to check" {
  play(() => {
    k = dinner()
    for cook in [copy k.bo, copy k.cy, copy k.cy] { cook.send(k.claiming("Jus")) }
    if each("disabled", "put off") == "disabled" {
      k.set_disabled("bo", true)
    } else {
      k.mark_made(k.bo, 0)
      k.move_by(7)
    }

    k.set_counts([40])
    tab = k.cy.open_tab("/mine")
    expect tab.count(css("li h2")) == 2 and tab.count(css("p.warning")) == 0

    k.set_counts([20])
    wait(15s)
    advice = "The kitchen now has 1 batch more than it needs. If you haven't begun, you could give one back."
    expect tab.texts(css("p.warning")) == [advice, advice]
  })
}

test "the batches for the soonest banquet come first" {
  play(() => {
    k = gala()
    k.add_preparation("Jus", 20, [1, 0])
    k.bo.send(k.claiming("Jus"))
    sooner = k.on_sample()
    k.bo.send(sooner.claiming("Poached pears"))
    expect k.bo.open_tab("/mine").texts(css("li h2")) == ["Poached pears", "Jus"]
  })
}
