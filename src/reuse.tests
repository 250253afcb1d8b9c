import test_tabs { css }
import server/scenarios { start }
import ./kitchen { Kitchen, dinner, dinner_with_stock, gala, on_card }
import ./main { edit_saved_data, play, play_after }
import ./templates

with scenarios, test_tabs

test "reusing a base doesn't bring its links along" {
  play(() => {
    k = dinner_with_stock().on_copy()
    k.remove_preparation("Stock")
    tab = k.open_new_preparation()
    tab.type("Reuse an earlier preparation", "stock")
    tab.click("Stock, in batches of 40")
    expect not tab.is_checked("Jus") and not tab.is_checked("Soup")
  })
}

test "the chef reuses a preparation from another banquet" {
  play(() => {
    k = gala()
    _ = k.on_sample()
    tab = k.open_new_preparation()
    tab.type("Reuse an earlier preparation", "blanc")
    tab.click("Beurre blanc, in batches of 25")
    tab.click("Fish")
    tab.click("Add to the list")
    expect on_card(tab, "Beurre blanc", ".demand, .note")
      == ["22 portions, in batches of 25", "Contains dairy. Hold it below 55 °C."]
  })
}

// ## Which version is offered

// The batch size and the note that "Reuse" fills in.
fn reused(k: Kitchen, name: Str) -> (Text, Text) {
  tab = k.open_new_preparation()
  tab.type("Reuse an earlier preparation", name)
  tab.click(css("[role=option]"))
  filled_in = (tab.value("Portions that one batch makes"), tab.value("Note for the cooks"))
  tab.click("Cancel")
  filled_in
}

test "the version that a chef last wrote is reused, so an allergy note isn't lost" {
  play(() => {
    first = dinner()
    (second, third) = (first.on_empty_banquet(), first.on_empty_banquet())
    second.add_preparation("Jus", 20, [1])
    first.edit_preparation("Jus", jus => { jus.note = "Contains celery" })
    expect reused(third, "jus") == ("20", "Contains celery")
    expect second.on_copy().line("Jus").recipe.note == ""
    expect reused(third, "jus") == ("20", "Contains celery")
    second.edit_preparation("Jus", jus => { jus.uses[0].portions = 2 })
    expect reused(third, "jus") == ("20", "Contains celery")
    second.add_preparation("Gravy", 20, [1])
    _ = second.chef.send(second.linking("Jus", "Gravy", 5))
    expect reused(third, "jus") == ("20", "Contains celery")
    second.edit_preparation("Jus", jus => { jus.batch_size = 25 })
    expect reused(third, "jus") == ("25", "")
  })
}

fn known_names(k: Kitchen) -> List<Text> {
  k.chef.send(Server.templates.known_recipes()).map(recipe => Text(recipe.name))
}

fn empty_and_remove(k: Kitchen, menu: Str) {
  k.set_counts(k.guests().map(_ => 0))
  k.chef.send(k.agreeing_to_remove(menu))
}

// Lists Chowder with no note, and returns a copy on which it has one. That's copied in turn.
fn copy_with_shellfish(a: Kitchen) -> Kitchen {
  a.add_preparation("Chowder", 10, [0, 1])
  b = a.on_copy()
  b.edit_preparation("Chowder", chowder => { chowder.note = "Contains shellfish" })
  _ = b.on_copy()
  b
}

test "a note is still reused once its preparation has been taken off, with its menu or by hand" {
  play(() => {
    a = gala()
    (b, empty) = (copy_with_shellfish(a), a.on_empty_banquet())
    if each(true, false) { empty_and_remove(b, "Fish") } else { b.remove_preparation("Chowder") }
    expect b.board().lines.is_empty() and reused(empty, "Chowder") == ("10", "Contains shellfish")
    start([])
    _ = a.on_copy()
    expect reused(empty, "Chowder") == ("10", "Contains shellfish")
  })
}

test "a version stays under a name that it has left, for as long as a banquet lists that name" {
  play(() => {
    a = gala()
    (b, empty) = (a.on_empty_banquet(), a.on_empty_banquet())
    a.add_preparation("Chowder", 10, [0, 1])
    b.add_preparation("Chowder", 12, [1])
    b.edit_preparation("Chowder", chowder => { chowder.note = "Contains milk" })
    b.edit_preparation("Chowder", chowder => { chowder.name = "Bisque" })
    for name in ["Chowder", "Bisque"] { expect reused(empty, name) == ("12", "Contains milk") }
    b.remove_preparation("Bisque")
    expect known_names(a) == ["Chowder"]
    a.edit_preparation("Chowder", chowder => { chowder.note = "Contains cod" })
    expect reused(empty, "Chowder") == ("10", "Contains cod")
    a.remove_preparation("Chowder")
    expect known_names(a).is_empty()
  })
}

// Leaves the data as an earlier release did, where a version was only in its preparation.
fn forget_what_was_written() { edit_saved_data(db => db.last_written.clear()) }

test "a note that was written before an upgrade is still reused if it's taken off afterward" {
  play_after(forget_what_was_written, () => {
    b = copy_with_shellfish(gala())
    start([])
    empty_and_remove(b, "Fish")
    expect reused(b, "Chowder") == ("10", "Contains shellfish")
  })
}

// ## Drawn runs

// The sample has the first of these, and the second counts as the same name.
table Sauce | text: Str      | sense: Int {
  jus       | "Red wine jus" | 1
  loud_jus  | "RED WINE JUS" | 1
  gravy     | "Gravy"        | 2
}

type Few = Int where 1 <= it <= 4
type Tweak = name(Sauce) | note(Few) | size(Few) | portions(Few)

// A number picks one of the listings, and wraps around.
type Step =
  | add(Sauce)
  | tweak(Few, Tweak)
  | remove(Few)
  | remove_menu(Few)
  | copy_banquet(Few)
  | load_sample

type Steps = List<Step> where it.size <= 12

// A sauce on a banquet of its own.
data Listing { k: Kitchen, sauce: Sauce, note: Text, size: Int }

// The listings are in the order that they were listed. `written` has all that a chef has written.
fn take_step(edit listings: List<Listing>, edit written: List<Listing>, home: Kitchen, step: Step) {
  match step {
    :add(sauce) => {
      k = home.on_empty_banquet()
      k.add_preparation(sauce.text, 20, [1])
      listings.push(Listing { k, sauce, note: "", size: 20 })
      written.push(listings[listings.size - 1])
    }
    :load_sample => {
      k = home.on_sample()
      note = "Reduce by two thirds, and mount at service."
      listings.push(Listing { k, sauce: :jus, note, size: 30 })
    }
    _ if listings.is_empty() => {}
    :copy_banquet(pick) => {
      original = copy listings[pick % listings.size]
      listings.push(Listing { ..original, k: original.k.on_copy() })
    }
    :remove(pick) => {
      Listing { k, sauce, .. } = listings.remove(pick % listings.size)
      k.remove_preparation(sauce.text)
    }
    :remove_menu(pick) => {
      k = listings.remove(pick % listings.size).k
      empty_and_remove(k, k.board().menus[0].name)
    }
    :tweak(pick, tweak) => {
      at = pick % listings.size
      listing = tweaked(listings[at], tweak)
      if version(listing) != version(listings[at]) { written.push(listing) }
      listings[at] = listing
    }
  }
}

fn tweaked(listing: Listing, tweak: Tweak) -> Listing {
  listing.k.edit_preparation(listing.sauce.text, typed => match tweak {
    :name(sauce) => typed.name = sauce.text
    :note(number) => typed.note = "Note {number}"
    :size(size) => typed.batch_size = size
    :portions(portions) => typed.uses[0].portions = portions
  })

  match tweak {
    :name(sauce) => Listing { ..listing, sauce }
    :note(number) => Listing { ..listing, note: "Note {number}" }
    :size(size) => Listing { ..listing, size }
    :portions(_) => listing
  }
}

fn version(listing: Listing) -> (Text, Text, Int) {
  (listing.sauce.text, listing.note, listing.size)
}

test "each listed name's latest written version is offered, or else its latest copy" (
  steps: Steps,
) {
  set_time_limit(5m)
  play(() => {
    home = gala()
    var listings = List<Listing>(), written = List<Listing>()
    opening: List<Step> = [:load_sample, :add(:jus), :add(:loud_jus)]
    closing: List<Step> = [:remove(2), :remove_menu(1)]
    for step in opening + steps + closing {
      take_step(edit listings, edit written, home, step)
      expected = [1, 2].filter_map(sense => {
        alike = listings.filter(it => it.sauce.sense == sense)
        last_listed = try alike.last()
        latest = written.last_where(it => it.sauce.sense == sense) else last_listed

        // It's spelled as on a banquet that still lists it.
        spelled = written.last_where(it => alike.any(listing => listing.k.id == it.k.id))
        (Text((spelled else last_listed).sauce.text), copy latest.note, latest.size)
      })

      offered = home.chef.send(Server.templates.known_recipes())
        .filter(recipe => Sauce.all.any(sauce => sauce.text == recipe.name))
        .map(recipe => (Text(recipe.name), Text(recipe.note), Int(recipe.batch_size)))
      expect offered.sorted() == expected.sorted()
    }
  })
}
