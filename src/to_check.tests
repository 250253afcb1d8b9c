// Scenes with batches that still count, but that the kitchen can't rely on.
import calls { Edit, Seen }
import tasks
import test_tabs { BrowserTab, css }
import server/scenarios { kill, start, wait }
import ./kitchen { Kitchen, dinner, march, on_card }
import ./main { edit_saved_data, play, play_after }
import ./account { signed_in }
import ./banquets { Details }
import ./calendar

with scenarios, test_tabs

fn jus_verdicts(tab: BrowserTab) -> List<Text> { on_card(tab, "Jus", ".verdict") }
fn badges(tab: BrowserTab) -> List<Text> { tab.texts(css(".badge")) }

// The reason on each row that's in view.
fn doubts(tab: BrowserTab) -> List<Text> { on_card(tab, "Jus", ".doubt") }

test "a disabled cook's claim is to check, until it's given back or made, or they're enabled" {
  play(() => {
    k = dinner()
    for cook in [copy k.bo, copy k.bo, copy k.cy] { cook.send(k.claiming("Jus")) }
    k.mark_made(k.bo, 0)
    (card, list) = (k.open(k.cy), k.cy.open_tab("/"))
    k.set_disabled("bo", true)
    wait(1s)
    expect jus_verdicts(card) == ["1 batch to check"] and badges(list) == ["1 batch to check"]
    expect doubts(card) == ["bo's account is disabled"]
    expect card.texts(css(".stats dd")) == ["0", "2", "1", "0"]
    expect k.cy.send(k.claiming("Jus")) fails e and e.message.starts_with("No more Jus is needed.")

    (office, ending) = (k.open(k.chef), each("give back", "mark made", "enable"))
    match ending {
      "give back" => for button in ["Give back Jus batch 2", "Give back"] { office.click(button) }
      "mark made" => office.click("Mark made: Jus batch 2")
      else => k.set_disabled("bo", false)
    }

    wait(1s)
    expect jus_verdicts(card) + badges(list)
      == if ending == "give back" {
        ["1 to start", "1 batch to start"]
      } else {
        ["Covered", "Covered"]
      }

    expect doubts(card).is_empty()
  })
}

test "a batch to check is shown beside those to start, and still is after a restart" {
  play(() => {
    k = dinner()
    k.bo.send(k.claiming("Jus"))
    k.set_disabled("bo", true)
    if each(false, true) {
      kill()
      start([])
    }

    expect jus_verdicts(k.open(k.cy)) == ["2 to start", "1 batch to check"]
    expect badges(k.cy.open_tab("/")) == ["2 batches to start", "1 batch to check"]
  })
}

// Leaves the data as an earlier release did, where only the accounts said who was disabled.
fn forget_who_is_disabled() { edit_saved_data(db => db.disabled.clear()) }

test "so is the claim of a cook whom an earlier release disabled" {
  play_after(forget_who_is_disabled, () => {
    k = dinner()
    for cook in [copy k.bo, copy k.cy] { cook.send(k.claiming("Jus")) }
    k.set_disabled("bo", true)
    start([])
    expect doubts(k.open(k.cy)) == ["bo's account is disabled"]
  })
}

test "the preview of a count doesn't say that a batch to check covers it" {
  play(() => {
    k = dinner()
    k.claim_three(k.bo, "Jus")
    k.set_disabled("bo", true)
    tab = k.open(k.cora, "counts")
    tab.type("Guests for Beef", "60")
    expect tab.texts(css(".preview [role=status] p"))
      == ["50 → 60 guests", "It needs the same batches.", "The kitchen has 3 batches to check."]
  })
}

// ## A banquet that's put off

// Cy has claimed all three batches, and made the first `made` of them.
fn cooked_dinner(made: Int) -> Kitchen {
  k = dinner()
  k.claim_three(k.cy, "Jus")
  for at in 0..made { k.mark_made(k.cy, at) }
  k
}

const put_off = "Made before the banquet was put off"

test "the batches that were made before a banquet was put off are to check, and no others" {
  play(() => {
    k = cooked_dinner(2)
    k.move_by(35)
    tab = k.open(k.cy)
    expect jus_verdicts(tab) == ["2 batches to check"] and doubts(tab) == [put_off, put_off]
    tab.click("Mark made: Jus batch 3")
    expect jus_verdicts(tab) == ["2 batches to check"] and doubts(tab) == [put_off, put_off]
    expect on_card(tab, "Jus", ".batch strong, summary") == ["You", "You", "1 other batch made"]
    expect tab.texts(css(".stats dd")) == ["0", "0", "3", "0"]
    expect badges(k.bo.open_tab("/")) == ["2 batches to check"]
  })
}

test "only a chef says that a batch is still good, and the history has it" {
  play(() => {
    k = cooked_dinner(2)
    k.move_by(35)
    k.mark_made(k.cy, 2)
    for person in [copy k.cy, copy k.cora] {
      expect not k.open(person).is_visible("Still good: Jus batch 1")
      expect person.send(k.still_good(0)) fails e and e.kind is :forbidden
    }

    // Nor can its cook get round that by marking it made again.
    k.mark_made(k.cy, 0)
    tab = k.open(k.chef)
    for button in ["Still good: Jus batch 1", "Throw out Jus batch 2", "Throw out"] {
      tab.click(button)
    }

    expect jus_verdicts(tab) == ["1 to start"] and doubts(tab).is_empty()
    tab.click("History")
    expect tab.texts(css(".history .what"))[..2]
      == ["Chef threw out cy's batch of Jus", "Chef marked cy's batch of Jus still good"]
  })
}

test "a card isn't finished until its batches are checked, and each later date asks again" {
  play(() => {
    k = cooked_dinner(3)
    k.move_by(7)
    (tab, card) = (k.open(k.chef), k.open(k.bo))
    tab.click("Hide finished")
    expect jus_verdicts(tab) == ["3 batches to check"] and not tab.is_visible("Everything is made.")
    for number in 1..=3 { tab.click("Still good: Jus batch {number}") }
    expect jus_verdicts(tab).is_empty() and tab.is_visible("Everything is made.")
    k.move_by(-1)
    wait(1s)
    expect jus_verdicts(card) == ["Covered"]
    k.move_by(1)
    wait(1s)
    expect jus_verdicts(card) == ["3 batches to check"] and jus_verdicts(tab) == jus_verdicts(card)
  })
}

test "a card that has a batch to check shows that and its claims, and folds the rest away" {
  play(() => {
    k = dinner()
    k.set_counts([70])
    for _ in 0..4 { k.bo.send(k.claiming("Jus")) }
    for at in 0..3 { k.mark_made(k.bo, at) }
    k.move_by(7)
    tab = k.open(k.chef)
    for button in ["Still good: Jus batch 1", "Still good: Jus batch 2", "Hide finished"] {
      tab.click(button)
    }

    expect jus_verdicts(tab) == ["1 batch to check"] and doubts(tab) == [put_off]
    expect on_card(tab, "Jus", ".batch strong, summary") == ["bo", "bo", "2 other batches made"]
  })
}

test "a chef can't vouch for a move that they haven't seen, even to the same date" {
  play(() => {
    k = cooked_dinner(1)
    k.move_by(7)
    vouching = k.still_good(0)
    k.move_by(each(0, -1))
    k.move_by(1)
    expect k.chef.send(vouching) fails e and e.code == "changed_elsewhere"

    // An earlier date needs no second look.
    vouching_again = k.still_good(0)
    k.move_by(-1)
    k.chef.send(vouching_again)
    expect k.board().batches[0].doubt is none
  })
}

test "a batch that's called good just as its banquet is put off again is to check" {
  play(() => {
    k = cooked_dinner(1)
    k.move_by(1)
    (vouching, saved) = (k.still_good(0), k.board().details)
    moving = Server.banquets.update(k.id, Edit.of(saved, Details { ..saved, date: march(30) }))
    _ = simulate(only: [], () => tasks.map_index(2, i => {
      if i == 0 { k.chef.post_call(vouching) } else { k.cora.post_call(moving) }
    }))

    expect k.bo.send(Server.calendar.upcoming())[0].to_check == 1
  })
}

test "a chef can't call a disabled cook's claim still good" {
  play(() => {
    k = cooked_dinner(0)
    k.set_disabled("cy", true)
    k.move_by(7)
    expect not k.open(k.chef).is_visible("Still good: Jus batch 1")
    expect k.chef.send(k.still_good(0)) fails e and e.kind is :invalid
  })
}

test "a canceled banquet asks for no checks until it's restored" {
  play(() => {
    k = cooked_dinner(3)
    k.move_by(7)
    k.set_canceled(k.cora, true)
    tab = k.open(k.cora)
    expect on_card(tab, "Jus", ".verdict, .doubt, summary") == ["3 batches made"]
    tab.click("Restore")
    expect jus_verdicts(tab) == ["3 batches to check"]
  })
}

// ## Drawn runs

type Cook = bo | cy
type Few = Int where 0 <= it <= 3

type Step =
  | claim_one(Cook)
  | mark(batch: Few, is_made: Bool)
  | remove(batch: Few)
  | need(batches: Few)
  | set_disabled(Cook, Bool)
  | move_to(day: Few)
  | still_good(batch: Few)

type Steps = List<Step> where it.size <= 10

// A pot is old if the banquet has been put off since it was made.
data Pot { cook: Cook, is_made: Bool = false, is_old: Bool = false }

// What's true of the jus, kept by hand. The guests need `needed` batches in all.
data Stove { needed: Int = 3, day: Int = 0, pots: List<Pot> = [], disabled: Set<Cook> = Set() }

fn Stove.doubt(self, pot: Pot) -> Text? {
  if not pot.is_made and @disabled.has(pot.cook) { return "{pot.cook.name}'s account is disabled" }
  if pot.is_old { some(Text(put_off)) } else { none }
}

fn Stove.take_step(edit self, k: Kitchen, step: Step) {
  match step {
    :claim_one(cook) if @pots.size < @needed and not @disabled.has(cook) => {
      signed_in(cook.name).send(k.claiming("Jus"))
      @pots.push(Pot { cook })
    }
    :mark(at, is_made) if at < @pots.size => {
      k.mark_made(k.chef, at, is_made: is_made)
      @pots[at].is_made = is_made
      if not is_made { @pots[at].is_old = false }
    }
    :remove(at) if at < @pots.size => {
      k.remove_batch(k.chef, at)
      _ = @pots.remove(at)
    }
    :need(needed) => {
      k.set_counts([20 * needed])
      @needed = needed
    }
    :set_disabled(cook, is_disabled) => {
      k.set_disabled(cook.name, is_disabled)
      if is_disabled { @disabled.add(cook) } else { _ = @disabled.swap_remove(cook) }
    }
    :move_to(day) => {
      k.move_by(day - @day)
      if day > replace(edit @day, day) {
        for edit pot in @pots { pot.is_old = pot.is_made }
      }
    }
    :still_good(at) if at < @pots.size => {
      is_refused = k.chef.send(k.still_good(at)) fails _
      expect is_refused != replace(edit @pots[at].is_old, false)
    }
    else => {}
  }
}

// Each screen that can say that all is well. They stay open, and follow the changes.
data Screens { list: BrowserTab, card: BrowserTab, unfinished: BrowserTab, preview: BrowserTab }

fn Screens.new(k: Kitchen) -> Screens {
  (unfinished, preview) = (k.open(k.cora), k.open(k.cora, "counts"))
  unfinished.click("Hide finished")
  Screens { list: k.cora.open_tab("/"), card: k.open(k.cora), unfinished, preview }
}

fn Screens.compare(self, stove: Stove) {
  // This count differs from the saved one, and needs the same batches.
  @preview.type("Guests for Beef", "{max(0, 20 * stove.needed - 1)}")
  reasons = stove.pots.filter_map(pot => stove.doubt(pot))
  expect doubts(@card).sorted() == reasons.sorted() and doubts(@unfinished) == doubts(@card)

  (has_guests, is_sound) = (stove.needed > 0, reasons.is_empty())
  is_covered = is_sound and stove.pots.size >= stove.needed
  is_finished = is_covered and stove.pots.all(pot => pot.is_made)
  expect says(@list, "cover") == (is_covered and has_guests)
  expect says(@card, "cover") == is_covered
  expect says(@preview, "cover") == (is_sound and has_guests)
  expect says(@unfinished, "is made.") == is_finished
  expect jus_verdicts(@unfinished) == if is_finished { [] } else { jus_verdicts(@card) }

  warning = "{reasons.size.with_noun("batch", "batches")} to check"
  for shown in [badges(@list), jus_verdicts(@card)] {
    expect shown.filter(it => it.ends_with("to check")) == if is_sound { [] } else { [warning] }
  }

  expect says(@preview, warning) == (has_guests and not is_sound)
}

fn says(tab: BrowserTab, words: Str) -> Bool { tab.screen().lower_ascii().contains(words) }

test "each screen says that all is well just if every batch can be relied on" (steps: Steps) {
  set_time_limit(5m)
  play(() => {
    k = dinner()
    var stove = Stove {}
    opening: List<Step> = [:claim_one(:bo), :claim_one(:bo), :claim_one(:cy), :mark(0, true)]
    for step in opening { stove.take_step(k, step) }
    screens = Screens(k)
    for step in steps {
      stove.take_step(k, step)
      wait(1s)
      screens.compare(stove)
    }
  })
}
