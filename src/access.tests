import server/access_test { Customer }
import server/scenarios { anonymous }
import server/two_worlds
import ./account { joined, signed_in }
import ./main { play }
import ./people { invited }

// This fails if a user can use what's only for chefs, or still can once they've left. It finds each
// export by itself. The kitchen's own rows are shared by everyone in it.
test "each route keeps users apart" with scenarios {
  set_time_limit(5m)
  access_test.run(play, set_up_users, [
    :shared("/_calls/account/join"),
    :shared("/_calls/reset/*"),
    :shared("/_calls/banquets/*"),
    :shared("/_calls/board/*"),
    :shared("/_calls/menus/*"),
    :shared("/_calls/preparations/*"),
  ])
}

// The test above lets a `:shared` route send anything. This one plays a scene twice, changing only
// a secret, and fails if any route then sends an outsider something different.
test "only a chef can tell what someone's email address is" with scenarios {
  set_time_limit(5m)
  two_worlds.run(play, worlds => {
    (admin, (bo, _), (cora, _)) = (signed_in("admin"), invited("bo"), invited("cora", :coordinator))
    _ = worlds.secretly_either(
      owner: admin,
      outsiders: [bo, cora, anonymous()],
      () => admin.post_call(Server.people.invite("Ann", "ann@example.com", :cook)),
      () => admin.post_call(Server.people.invite("Ann", "amy@example.com", :cook)),
    )
  })
}

// This is called for each of two users, on one server. If the test can't make an export work, it
// prints a line to add here, and a release waits for that.
fn set_up_users(name: Str) -> Customer {
  (user, signed_out, admin) = (joined(name), joined("old-{name}"), signed_in("admin"))
  expect signed_out.post("/_calls/sign_out", "").status() == 204
  ((coordinator, _), (leaver, leaver_id)) =
    (invited("events-{name}", :coordinator), invited("left-{name}", :chef))
  Customer {
    people: [user],
    staff: [copy admin],
    staff_only: ["/_calls/people/*"],
    refused: [(signed_out, "/_calls/account/me"), (coordinator, "/_calls/people/*")],
    leavers: [(leaver, admin.new_call(Server.people.set_disabled(leaver_id, true)))],
  }
}
