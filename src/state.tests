// These tests break each rule in `State.rules` on purpose. The mutations never do, so nothing else
// would notice if a rule were weakened or removed.
import ../share/events { BatchStep }

fn gala(guests: Int) -> Banquet {
  menus = [Menu { id: "beef", name: "Beef", guests }]
  Banquet { name: "Gala", date: time.date(Moment.epoch()), menus }
}

fn canceled(banquet: Banquet) -> Banquet { Banquet { ..banquet, is_canceled: true } }

fn over(banquet: Banquet) -> Banquet {
  Banquet { ..banquet, date: time.Date { year: 1969, month: 12, day: 30 } }
}

fn jus(batch_size: Int, banquet_id: Str = "gala") -> Preparation {
  var recipe = Recipe { name: "Jus", batch_size, per_guest: Map() }
  recipe.per_guest["beef"] = 1
  Preparation { banquet_id, recipe }
}

fn batch_by(cook_id: Str, preparation_id: Str = "jus") -> Batch {
  Batch { preparation_id, cook_id, claimed_at: Moment.epoch() }
}

fn entry_by(user_id: Str) -> Entry { Entry { at: Moment.epoch(), user_id, event: :banquet_added } }

// Adds an entry about a batch to the history.
fn tell(
  edit db: State,
  user_id: Str,
  step: BatchStep,
  name: Str = "Jus",
  banquet_id: Str = "gala",
) {
  entry = Entry { ..entry_by(user_id), event: :batch(step, name, none) }
  db.history.insert((banquet_id, "told {db.history.size()}"), entry)
}

fn claim_second(edit db: State, user_id: Str) {
  db.batches.put("2", batch_by(user_id))
  tell(edit db, user_id, :claimed)
}

fn give_back(edit db: State, user_id: Str) {
  db.batches.remove("1")
  tell(edit db, user_id, :given_back)
}

// Returns the rule that this edit breaks, or "". It starts from 40 guests, who need two batches of
// jus, and Bo has claimed one. The edit is given an entry in the history.
fn broken_by(user_id: Str, role: Role, make_edit: fn(edit State)) -> Text {
  broken_after(_ => {}, user_id, role, make_edit)
}

// The same, where `set_up` first changes what it starts from.
fn broken_after(
  set_up: fn(edit State),
  user_id: Str,
  role: Role,
  make_edit: fn(edit State),
) -> Text {
  var before = State {}
  before.banquets.insert("gala", gala(40))
  before.preparations.insert("jus", jus(20))
  before.batches.insert("1", batch_by("bo"))
  before.history.insert(("gala", "old"), entry_by("bo"))
  set_up(edit before)
  var after = copy before, tx = saved_state.fake_tx(user_id, Moment.epoch(), role.rank())
  after.history.insert(("gala", "new"), entry_by(user_id))
  make_edit(edit after)
  saved_state.run_rules(before, after, edit tx)
  tx.broken_rule?.text() else ""
}

fn made_by(cook_id: Str) -> Batch { Batch { ..batch_by(cook_id), made_at: Moment.epoch() } }

fn set_batch(edit db: State, batch: Batch?) {
  if batch is some(row) { db.batches.put("1", row) } else { db.batches.remove("1") }
}

fn base_of(user_id: Str) -> Preparation {
  var base = jus(5)
  base.recipe.per_batch[user_id] = 1
  base
}

fn dip(banquet_id: Str) -> Preparation {
  var preparation = jus(5, banquet_id)
  preparation.recipe.name = "Dip"
  preparation
}

// Adds a second banquet, which has a preparation with no batches.
fn add_fair(edit db: State, fair: Banquet) {
  db.banquets.insert("fair", fair)
  db.preparations.insert("dip", dip("fair"))
}

// Returns the rule that's broken when the chef changes the gala in this way, and the history
// gains the events in `told`.
fn broken_between(earlier: Banquet, later: Banquet, told: [Event] = []) -> Text {
  broken_after(db => db.banquets.put("gala", earlier), "ann", :chef, db => {
    db.banquets.put("gala", later)
    for i, event in told {
      db.history.insert(("gala", "{i}"), Entry { ..entry_by("ann"), event })
    }
  })
}

const unaccounted = "as the history says"

// ## People's names

test "only a chef can set someone else's name" {
  expect broken_by("bo", :cook, db => db.names.put("bo", "Bo")) == ""
  expect broken_by("ann", :chef, db => db.names.put("bo", "Bo")) == ""
  expect broken_by("cy", :cook, db => db.names.put("bo", "Bo")).contains("someone else's name")
}

// An earlier release let two of them be called Sam.
fn broken_by_naming(id: Str, name: UserName) -> Text {
  names: List<(Text, UserName)> = [("ann", "Ann"), ("bo", "Sam"), ("cy", "Sam")]
  broken_after(
    db => for (named, it) in names { db.names.put(named, it) },
    "ann",
    :chef,
    db => db.names.put(id, name),
  )
}

test "nobody takes a name that another account has, though those who share one may keep it" {
  expect broken_by_naming("bo", each("SAM", "Sam K")) == "" and broken_by_naming("di", "Di") == ""
  expect broken_by_naming("bo", " a nn").contains("takes a name")
  expect broken_by_naming(each("ann", "di"), "sam").contains("takes a name")
}

// ## Batches

test "a batch stays in the name of the cook or chef who claimed it" {
  rule = "stays in the name"
  expect broken_by("cy", each(:cook, :chef), db => claim_second(edit db, "cy")) == ""
  expect broken_by("cy", :coordinator, db => db.batches.put("2", batch_by("cy"))).contains(rule)
  expect broken_by("cy", :chef, db => db.batches.put("2", batch_by("bo"))).contains(rule)
  expect broken_by("cy", :chef, db => db.batches.put("1", batch_by("cy"))).contains(rule)
  expect broken_by("bo", :cook, db => db.batches.put("1", batch_by("bo", "dip"))).contains(rule)
}

test "only its cook or a chef changes a batch" {
  expect broken_by("bo", :cook, db => give_back(edit db, "bo")) == ""
  expect broken_by("ann", :chef, db => give_back(edit db, "ann")) == ""
  expect broken_by("cy", each(:cook, :coordinator), db => db.batches.remove("1"))
    .contains("only its cook")
}

test "a closed banquet's batches can still be given back" {
  closed = each(canceled(gala(40)), over(gala(40)))
  expect broken_after(db => db.banquets.put("gala", closed), "bo", :cook, db => {
    give_back(edit db, "bo")
  }) == ""
}

test "nobody claims a batch that isn't needed" {
  rule = "isn't needed"
  expect broken_by("cy", :cook, db => db.batches.put("2", batch_by("cy", "dip"))).contains(rule)
  expect broken_by("cy", :cook, db => {
    for id in ["2", "3"] { db.batches.put(id, batch_by("cy")) }
  }).contains(rule)
}

test "nobody claims a batch for a banquet that's canceled or over" {
  closed = each(canceled(gala(40)), over(gala(40)))
  expect broken_by("ann", :chef, db => {
    db.banquets.put("gala", closed)
    db.batches.put("2", batch_by("ann"))
  }).contains("canceled or over")
}

test "a change to a count never erases a claim" {
  expect broken_by("ann", :chef, db => {
    db.banquets.put("gala", gala(0))
    if each(true, false) { give_back(edit db, "ann") } else { db.batches.remove("1") }
  }).contains("never erases a claim")
}

test "a change to a count doesn't add a batch either" {
  expect broken_by("ann", :chef, db => {
    db.banquets.put("gala", gala(41))
    claim_second(edit db, "ann")
  }).contains("a change to a count")
}

test "a change to a preparation never touches a batch, even if the history owns up to it" {
  expect broken_by("ann", :chef, db => {
    _ = db.preparations.update("jus", row => { row.recipe.note = "Strain it." })
    match each(0..3) {
      0 => db.batches.remove("1")
      1 => give_back(edit db, "ann")
      else => claim_second(edit db, "ann")
    }
  }).contains("never touches a batch")
}

// Bo's batch is made, and then the gala is put off once.
fn broken_by_checking(role: Role, postponements: Int, told: BatchStep) -> Text {
  broken_after(
    db => {
      db.batches.put("1", made_by("bo"))
      db.banquets.put("gala", Banquet { ..gala(40), postponements: 1 })
    },
    "bo",
    role,
    db => {
      db.batches.put("1", Batch { ..made_by("bo"), postponements })
      tell(edit db, "bo", told)
    },
  )
}

test "only a chef says that a batch is still good, and never for a move that's to come" {
  expect broken_by_checking(:chef, 1, :still_good) == ""
  expect broken_by_checking(each(:cook, :coordinator), 1, :still_good).contains("still good")
  expect broken_by_checking(:chef, 2, :still_good).contains("still good")
  expect broken_by_checking(:chef, 1, :made).contains(unaccounted)
}

// ## Lost portions

// Bo's batch of jus is made, and Cy has claimed a batch of its stock, of which 15 portions are
// lost.
fn broken_by_losing(user_id: Str, role: Role, make_edit: fn(edit State)) -> Text {
  broken_after(db => {
    db.preparations.put("stock", base_of("jus"))
    db.batches.put("1", made_by("bo"))
    db.batches.put("2", batch_by("cy", "stock"))
    db.lost.put("stock", 15)
  }, user_id, role, make_edit)
}

test "a preparation that has no batches has no lost portions" {
  rule = "has no lost portions"
  expect broken_by("ann", :chef, db => db.lost.put("stock", 1)).contains(rule)
  is_cleared = each(true, false)
  broken = broken_by_losing("cy", :cook, db => {
    db.batches.remove("2")
    tell(edit db, "cy", :given_back)
    if is_cleared { db.lost.remove("stock") }
  })

  expect if is_cleared { broken == "" } else { broken.contains(rule) }
}

test "portions are only lost with a made batch, and none is found that way" {
  (is_thrown_out, lost) = each((true, 16), (true, 14), (false, 16))
  broken = broken_by_losing("bo", :cook, db => {
    set_batch(edit db, if is_thrown_out { none } else { some(batch_by("bo")) })
    tell(edit db, "bo", if is_thrown_out { :thrown_out } else { :unmade })
    db.lost.put("stock", lost)
  })

  expect if is_thrown_out and lost > 15 { broken == "" } else { broken.contains("only lost") }
}

test "lost portions stay until a chef clears them, and the history says how many" {
  (role, told) = (each(Role.chef, Role.cook, Role.coordinator), each(15, 14))
  broken = broken_by_losing("ann", role, db => {
    db.lost.remove("stock")
    db.history.put(("gala", "new"), Entry { ..entry_by("ann"), event: :lost_cleared("Jus", told) })
  })

  expect if role is :chef and told == 15 { broken == "" } else { broken.contains("clears them") }
}

// ## Preparations

test "only a chef changes a preparation" {
  expect broken_by("ann", :chef, db => db.preparations.put("dip", jus(5))) == ""
  expect broken_by("ann", each(:cook, :coordinator), db => db.preparations.put("dip", jus(5)))
    .contains("changes a preparation")
}

test "a preparation that has batches keeps its size and stays on the list" {
  rule = "keeps its size"
  expect broken_by("ann", :chef, db => db.preparations.put("jus", jus(21))).contains(rule)
  expect broken_by("ann", :chef, db => db.preparations.put("jus", jus(20, "fair"))).contains(rule)
  expect broken_by("ann", :chef, db => db.preparations.remove("jus")).contains(rule)
}

test "only an open banquet's preparations change" {
  (fair, is_open) = each((gala(9), true), (canceled(gala(9)), false), (over(gala(9)), false))
  broken = broken_after(db => add_fair(edit db, fair), "ann", :chef, db => {
    db.history.insert(("fair", "new"), entry_by("ann"))
    match each(0..4) {
      0 => db.preparations.put("more", jus(5, "fair"))
      1 => _ = db.preparations.update("dip", row => { row.recipe.note = "Chill it." })
      2 => db.preparations.put("dip", dip("gala"))
      else => db.preparations.remove("dip")
    }
  })

  expect if is_open { broken == "" } else { broken.contains("an open banquet's") }
}

test "no preparation goes into itself, directly or through others" {
  (user_id, is_loop) = each(("jus", true), ("stock", true), ("bones", true), ("gone", false))
  broken = broken_after(
    db => {
      db.preparations.put("stock", base_of("jus"))
      db.preparations.put("bones", base_of("stock"))
    },
    "ann",
    :chef,
    db => _ = db.preparations.update("jus", row => { row.recipe.per_batch[user_id] = 1 }),
  )

  expect if is_loop { broken.contains("goes into itself") } else { broken == "" }
}

// ## Banquets

test "only a coordinator or a chef changes a banquet" {
  expect broken_by("ann", each(:coordinator, :chef), db => db.banquets.put("gala", gala(0))) == ""
  expect broken_by("bo", :cook, db => db.banquets.put("gala", gala(0)))
    .contains("changes a banquet")
}

test "no banquet is ever deleted" {
  banquet = each(gala(0), canceled(gala(0)), over(gala(0)))
  expect broken_after(db => db.banquets.put("gala", banquet), "ann", :chef, db => {
    db.banquets.remove("gala")
  }).contains("ever deleted")
}

test "a banquet that's canceled or over stays as it is, unless it's restored in time" {
  expect broken_between(gala(40), canceled(gala(40)), [:banquet_canceled]) == ""
  expect broken_between(canceled(gala(40)), gala(40), [:banquet_restored]) == ""
  for (earlier, later) in [
    (canceled(gala(40)), canceled(gala(41))),
    (canceled(gala(40)), gala(41)),
    (over(gala(40)), over(gala(41))),
    (over(gala(40)), gala(40)),
    (over(gala(40)), canceled(over(gala(40)))),
    (canceled(over(gala(40))), over(gala(40))),
  ] {
    expect broken_between(earlier, later).contains("stays as it is")
  }
}

test "no banquet is given a date that's over" {
  expect broken_between(gala(40), over(gala(40))).contains("a date that's over")
  expect broken_by("ann", :chef, db => {
    db.banquets.insert("fair", over(gala(0)))
    db.history.insert(("fair", "new"), entry_by("ann"))
  }).contains("a date that's over")
}

test "a day is over at noon UTC on the next, even at the end of a year or of the calendar" {
  for (day, noon) in [
    ("2027-12-31", "2028-01-01T12:00:00Z"),
    ("2028-02-28", "2028-02-29T12:00:00Z"),
    ("0000-01-01", "0000-01-02T12:00:00Z"),
    ("9999-12-30", "9999-12-31T12:00:00Z"),
  ] {
    (some(date), some(end)) = (time.Date.parse(day), time.parse(noon)) else panic("a bad case")
    expect has_passed(date, end) and not has_passed(date, end - 1ms)
    expect not has_passed(time.Date { year: 9999, month: 12, day: 31 }, end)
  }
}

test "a banquet counts each move to a later date, and nothing else" {
  saved = Banquet { ..gala(40), date: time.date(Moment.epoch() + 24h), postponements: 1 }
  (day, right_count) = each((0, 1), (1, 1), (2, 2))
  (date, postponements) = (time.date(Moment.epoch() + day * 24h), each(0..4))
  moved = Banquet { ..saved, date, postponements }
  broken = broken_between(saved, moved, [:banquet_moved(saved.date, date)])
  expect if postponements == right_count {
    broken == ""
  } else {
    broken.contains("counts each move")
  }
}

test "a menu that has guests isn't removed" {
  other = Banquet { ..gala(0), menus: each([], [Menu { id: "fish", name: "Beef", guests: 1 }]) }
  expect broken_between(gala(0), other) == ""
  expect broken_between(gala(1), other).contains("has guests")
}

// ## The history

test "every change is in the history" {
  expect broken_by("ann", :chef, db => {
    db.history.remove(("gala", "new"))
    match each(0..3) {
      0 => db.banquets.put("gala", gala(41))
      1 => db.preparations.put("dip", jus(5))
      else => db.batches.remove("1")
    }
  }).contains("is in the history")
}

test "a preparation doesn't leave a banquet without an entry there" {
  expect broken_after(db => add_fair(edit db, gala(9)), "ann", :chef, db => {
    db.preparations.put("dip", dip("gala"))
  }).contains("is in the history")
}

test "the history is never rewritten, or written in someone else's name" {
  rule = "never rewritten"
  expect broken_by("ann", :chef, db => db.history.remove(("gala", "old"))).contains(rule)
  expect broken_by("ann", :chef, db => db.history.put(("gala", each("old", "new")), entry_by("cy")))
    .contains(rule)
  expect broken_by("ann", :chef, db => db.history.put(("gala", "old"), entry_by("ann")))
    .contains(rule)
}

test "each thing that happens to a batch takes its own step in the history, and no other" {
  (claimed, made) = (some(batch_by("bo")), some(made_by("bo")))
  steps: List<(Batch?, Batch?, BatchStep)> = [
    (none, claimed, :claimed),
    (claimed, made, :made),
    (made, claimed, :unmade),
    (claimed, none, :given_back),
    (made, none, :thrown_out),
  ]

  for (earlier, later, step) in steps {
    for told in BatchStep.all {
      broken = broken_after(db => set_batch(edit db, earlier), "bo", :cook, db => {
        set_batch(edit db, later)
        tell(edit db, "bo", told)
      })

      expect if told == step { broken == "" } else { broken.contains(unaccounted) }
    }
  }
}

test "a batch doesn't go without an entry, or on one about something else" {
  expect broken_by("ann", :chef, db => {
    db.batches.remove("1")
    match each(0..3) {
      0 => {}
      1 => tell(edit db, "ann", :given_back, name: "Dip")
      else => tell(edit db, "ann", :given_back, banquet_id: "fair")
    }
  }).contains(unaccounted)
}

test "an earlier entry doesn't cover for a batch, and nor does another batch's" {
  expect broken_after(db => tell(edit db, "bo", :made), "bo", :cook, db => {
    db.batches.put("1", made_by("bo"))
  }).contains(unaccounted)

  expect broken_after(db => claim_second(edit db, "cy"), "ann", :chef, db => {
    give_back(edit db, "ann")
    db.batches.remove("2")
  }).contains(unaccounted)
}

test "the history says so if a banquet is edited, moved, canceled or restored" {
  (rule, saved, date) = ("the history says so", gala(40), time.date(Moment.epoch() + 24h))
  edited = each(Banquet { ..saved, name: "Ball" }, Banquet { ..saved, note: "Terrace" })
  (both, moved) =
    (Banquet { ..edited, date, postponements: 1 }, Event.banquet_moved(saved.date, date))
  expect broken_between(saved, both, [:banquet_edited, moved]) == ""
  expect broken_between(saved, both, [moved]).contains(rule)
  expect broken_between(saved, both, [:banquet_edited, :banquet_moved(date, date)]).contains(rule)
  expect broken_between(saved, canceled(saved), [:banquet_restored]).contains(rule)
  expect broken_between(canceled(saved), saved, [:banquet_canceled]).contains(rule)
}

test "the history gives both names of a preparation that's renamed" {
  name: Name = each("Gravy", "JUS")
  right = Event.preparation_renamed("Jus", name)
  event = each(copy right, :preparation_changed(name), :preparation_renamed("Dip", name))
  broken = broken_by("ann", :chef, db => {
    _ = db.preparations.update("jus", row => { row.recipe.name = name })
    db.history.put(("gala", "new"), Entry { ..entry_by("ann"), event })
  })

  expect if event == right { broken == "" } else { broken.contains("both names") }
}
