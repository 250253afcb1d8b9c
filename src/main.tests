// Scenes run the real main on a simulated network, disk and clock.
import server/rules
import server/scenarios
import ./people { invited }  // so that stet eval has it
import ./state { State }

// Starts the server and runs a scene. Put any settings that the server needs here, as in "LIMIT=5".
pub fn play(scene: fn()) {
  play_after(() => {}, scene)
}

// The same, with something to do before each start of the server.
pub fn play_after(prepare: concurrent fn(), scene: fn()) {
  settings: [Str] = [
    "ADMIN_EMAIL=admin@example.com",
    "ADMIN_PASSWORD=a-password",
    "SMTP={scenarios.mail_relay_address("smtp")}",
    "MAIL_FROM=app@example.com",
    "SITE_URL=https://app.example",
  ]

  scenarios.run(() => {
    prepare()
    main()
  }, settings: settings, scene)
}

// For `prepare` to call. It opens the store and makes one change, as the server would with no
// caller. It returns none if that's refused.
pub fn try_on_saved_data<T: Copy + Owned>(make_edit: fn(edit State) -> T) -> T? {
  {
    with saved_state.Store = database.open(state.store_options) {
      some(database.change(rules.no_caller(), (db, _) => make_edit(edit db))) catch _ { none }
    }
  } catch e {
    panic("{e}")
  }
}

pub fn edit_saved_data(make_edit: fn(edit State)) {
  expect try_on_saved_data(db => make_edit(edit db)) is not none
}
