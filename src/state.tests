// These tests break each rule in `State.rules` on purpose. The mutations never do, so nothing else
// would notice if a rule were weakened or removed. The same works for a rule that you add.

// Returns whether the rules let `user_id` make this edit.
fn is_allowed(user_id: Str, role: Int = 0, make_edit: fn(edit State)) -> Bool {
  before = State {}
  var after = copy before, tx = saved_state.fake_tx(user_id, Moment.epoch(), role)
  make_edit(edit after)
  saved_state.run_rules(before, after, edit tx)
  tx.broken_rule is none  // It's an Error, whose text() is the rule's message, or else its name.
}

test "only a chef can set someone else's name" {
  expect is_allowed("ann", current => current.names.put("ann", "Ann"))
  expect not is_allowed("bo", current => current.names.put("ann", "Ann"))
  expect is_allowed("bo", Role.chef.rank(), current => current.names.put("ann", "Ann"))
}

test "only a coordinator or a chef changes a banquet" {
  gala = Banquet { name: "Gala", date: time.date(Moment.epoch()) }
  role = each(Role.cook, Role.coordinator, Role.chef)
  expect is_allowed("ann", role.rank(), current => current.banquets.put("gala", gala))
    == (role != :cook)
}

test "only a chef changes a preparation" {
  recipe = Recipe { name: "Jus", batch_size: 20, per_guest: Map() }
  jus = Preparation { banquet_id: "gala", recipe }
  role = each(Role.cook, Role.coordinator, Role.chef)
  expect is_allowed("ann", role.rank(), current => current.preparations.put("jus", jus))
    == (role == :chef)
}
