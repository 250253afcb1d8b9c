import ../share/events { Event }
import ./state { Origin }

// How an earlier release's history came about. A banquet is known by its number, from 0.
type Past = added | copied | edited(banquet: Int)

fn earlier_release(past: [Past]) -> State {
  var db = State {}
  for step in past {
    id = "{db.preparations.size()}"
    if step is :added | :copied { list_jus(edit db, id, :unknown) }
    if step is :added { tell(edit db, id, :preparation_added("Jus")) }
    if step is :edited(banquet) { tell(edit db, "{banquet}", :preparation_changed("Jus")) }
  }

  db
}

fn list_jus(edit db: State, id: Str, origin: Origin) {
  recipe = Recipe { name: "Jus", batch_size: 20, per_guest: Map() }
  db.preparations.insert(id, Preparation { banquet_id: id, recipe, origin })
}

fn tell(edit db: State, id: Str, event: Event) {
  entry = state.Entry { at: Moment.epoch(), user_id: "chef", event }
  db.history.insert((id, "{db.history.size()}"), entry)
}

test "an earlier release's versions go by its history, or else by which was listed last" {
  cases: List<(List<Past>, Int)> = [
    ([:added, :added], 1),
    ([:added, :copied, :edited(0)], 0),
    ([:added, :edited(0), :added, :copied], 1),

    // The history can't tell about these.
    ([:copied, :copied], 1),
    ([:added, :added, :edited(0)], 1),
    ([:added, :added, :edited(0), :copied], 2),
  ]

  for (past, expected) in cases {
    var db = earlier_release(past)
    expect reuse.representative(db, db.preparations.all().values()) == expected

    // Neither a new copy nor new portions displace it.
    list_jus(edit db, "9", :copied)
    for id in db.preparations.all().keys() { tell(edit db, id, :portions_changed("Jus")) }
    expect reuse.representative(db, db.preparations.all().values()) == expected
  }
}

test "an upgrade only keeps such a version if the history has it as the last to be written" {
  cases: List<(List<Past>, Int)> = [
    ([:added, :copied], 1),
    ([:added, :copied, :edited(1)], 1),
    ([:copied, :copied], 0),
    ([:added, :added, :edited(0)], 0),
  ]

  for (past, kept) in cases { expect missing_versions(earlier_release(past)).size == kept }
}
