// Scenes with batches that still count, but that the kitchen can't rely on.
import test_tabs { BrowserTab, css }
import server/scenarios { kill, start, wait }
import ./kitchen { dinner, on_card }
import ./main { play }
import ./batches

with scenarios, test_tabs

fn verdicts(tab: BrowserTab) -> List<Text> { on_card(tab, "Jus", ".verdict") }
fn badges(tab: BrowserTab) -> List<Text> { tab.texts(css(".badge")) }

// The reason on each row that's in view.
fn doubts(tab: BrowserTab) -> List<Text> { on_card(tab, "Jus", ".doubt") }

test "a disabled cook's claim is to check, until it's given back or made, or they're enabled" {
  play(() => {
    k = dinner()
    for cook in [copy k.bo, copy k.bo, copy k.cy] { cook.send(k.claiming("Jus")) }
    k.bo.send(Server.batches.set_made(k.stage(0).id, true))
    (card, list) = (k.open(k.cy), k.cy.open_tab("/"))
    k.set_disabled("bo", true)
    wait(1s)
    expect verdicts(card) == ["1 batch to check"] and badges(list) == ["1 batch to check"]
    expect doubts(card) == ["bo's account is disabled"]
    expect card.texts(css(".stats dd")) == ["0", "2", "1", "0"]
    expect k.cy.send(k.claiming("Jus")) fails e and e.message.starts_with("No more Jus is needed.")

    (office, ending) = (k.open(k.chef), each("give back", "mark made", "enable"))
    match ending {
      "give back" => for button in ["Give back Jus batch 2", "Give back"] { office.click(button) }
      "mark made" => office.click("Mark made: Jus batch 2")
      else => k.set_disabled("bo", false)
    }

    wait(1s)
    expect verdicts(card) + badges(list)
      == if ending == "give back" {
        ["1 to start", "1 batch to start"]
      } else {
        ["Covered", "Covered"]
      }

    expect doubts(card).is_empty()
  })
}

test "a batch to check is shown beside those to start, and still is after a restart" {
  play(() => {
    k = dinner()
    k.bo.send(k.claiming("Jus"))
    k.set_disabled("bo", true)
    if each(false, true) {
      kill()
      start([])
    }

    expect verdicts(k.open(k.cy)) == ["2 to start", "1 batch to check"]
    expect badges(k.cy.open_tab("/")) == ["2 batches to start", "1 batch to check"]
  })
}
