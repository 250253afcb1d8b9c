import server/access_test { Customer }
import server/scenarios { TestClient, anonymous }
import server/two_worlds
import ./account { joined, signed_in }
import ./banquets
import ./kitchen { Kitchen, march }
import ./menus
import ./main { play }
import ./people { invited }

// This fails if a user can use what's only for chefs, or still can once they've left. It finds each
// export by itself. The kitchen's own rows are shared by everyone in it.
test "each route keeps users apart" with scenarios {
  set_time_limit(5m)
  access_test.run(play, set_up_users, [
    :shared("/_calls/account/join"),
    :shared("/_calls/reset/*"),
    :shared("/_calls/banquets/*"),
    :shared("/_calls/batches/claim_one"),
    // A refusal names the batch's cook, as the prep list does for everyone.
    :shared_reply("/_calls/batches/set_made"),
    :shared_reply("/_calls/batches/remove"),
    :shared("/_calls/board/*"),
    :shared("/_calls/calendar/*"),
    :shared("/_calls/history/*"),
    :shared("/_calls/menus/*"),
    :shared("/_calls/preparations/*"),
    :shared("/_calls/templates/*"),
  ])
}

// The test above lets a `:shared` route send anything. This one plays a scene twice, changing only
// a secret, and fails if any route then sends an outsider something different.
test "only a chef can tell what someone's email address is" with scenarios {
  set_time_limit(5m)
  two_worlds.run(play, worlds => {
    (admin, (bo, _), (cora, _)) = (signed_in("admin"), invited("bo"), invited("cora", :coordinator))
    _ = worlds.secretly_either(
      owner: admin,
      outsiders: [bo, cora, anonymous()],
      () => admin.post_call(Server.people.invite("Ann", "ann@example.com", :cook)),
      () => admin.post_call(Server.people.invite("Ann", "amy@example.com", :cook)),
    )
  })
}

// This is called for each of two users, on one server. If the test can't make an export work, it
// prints a line to add here, and a release waits for that.
fn set_up_users(name: Str) -> Customer {
  (user, signed_out, admin) = (joined(name), joined("old-{name}"), signed_in("admin"))
  expect signed_out.post("/_calls/sign_out", "").status() == 204
  ((coordinator, _), (leaver, leaver_id)) =
    (invited("events-{name}", :coordinator), invited("left-{name}", :chef))
  claim_batches(admin, name, [copy user, copy leaver])
  Customer {
    people: [user],
    staff: [copy admin],
    staff_only: ["/_calls/people/*"],
    refused: [(signed_out, "/_calls/account/me"), (coordinator, "/_calls/people/*")],
    leavers: [(leaver, admin.new_call(Server.people.set_disabled(leaver_id, true)))],
  }
}

// Adds a banquet with one preparation, and has each cook claim a batch of it.
fn claim_batches(chef: TestClient, name: Str, cooks: [TestClient]) {
  id = chef.send(Server.banquets.add(banquets.Details { name: "Gala {name}", date: march(6) }))
  chef.send(Server.menus.add(id, "Beef", 500))
  k = Kitchen { chef, cora: chef, bo: cooks[0], cy: cooks[1], id }
  k.add_preparation("Jus", 20, [1])
  for cook in cooks { cook.send(k.claiming("Jus")) }
}
