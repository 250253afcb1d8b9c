import calls { Edit, Seen }
import test_tabs
import server/access_test { Customer }
import server/scenarios { Reply, TestClient, anonymous, checkpoint, served_routes, wait }
import server/two_worlds
import ../share/recipe_form { MenuUse, RecipeForm }
import ./account { mailed_code, signed_in }
import ./banquets
import ./kitchen { Kitchen, gala, march }
import ./menus
import ./main { play }
import ./people { invited }
import ./preparations
import ./reset

// The only calls that need no session. /_calls/live runs each query with that query's own checks.
const open_calls: List<Text> = [
  "/_calls/account/join",
  "/_calls/account/sign_in",
  "/_calls/reset/send_link",
  "/_calls/reset/set_password",
  "/_calls/live",
]

// What anyone who is signed in may call, whatever their role.
const members_calls: List<Text> = [
  "/_calls/account/*", "/_calls/session", "/_calls/sign_out", "/_calls/board/get",
  "/_calls/calendar/upcoming", "/_calls/calendar/earlier", "/_calls/history/list",
  "/_calls/my_batches/list",
]

// This fails if a user can use what's only for chefs, or still can once they've left. It finds each
// export by itself. The kitchen's own rows are shared by everyone in it.
test "each route keeps users apart" with scenarios {
  set_time_limit(5m)
  access_test.run(play, set_up_users, [
    :shared("/_calls/account/join"),
    :shared("/_calls/reset/*"),
    :shared("/_calls/banquets/*"),
    :shared("/_calls/batches/claim_one"),
    // A refusal names the batch's cook, as the prep list does for everyone.
    :shared_reply("/_calls/batches/set_made"),
    :shared_reply("/_calls/batches/remove"),
    // Only the reply is shared here, so this is where a leaver's ids are tried.
    :shared_reply("/_calls/board/get"),
    :shared("/_calls/calendar/*"),
    :shared("/_calls/history/*"),
    :shared("/_calls/menus/*"),
    :shared("/_calls/preparations/*"),
    :shared("/_calls/templates/*"),
  ])
}

// The test above lets a `:shared` route send anything. This one plays a scene twice, changing only
// a secret, and fails if any route then sends an outsider something different.
test "only a chef can tell what someone's email address is" with scenarios {
  set_time_limit(5m)
  two_worlds.run(play, worlds => {
    (admin, (bo, _), (cora, _)) = (signed_in("admin"), invited("bo"), invited("cora", :coordinator))
    _ = worlds.secretly_either(
      owner: admin,
      outsiders: [bo, cora, anonymous()],
      () => admin.post_call(Server.people.invite("Ann", "ann@example.com", :cook)),
      () => admin.post_call(Server.people.invite("Ann", "amy@example.com", :cook)),
    )
  })
}

// Her name is then on a batch, in the history, and in the refusals that the others get. The test
// would copy her own sign-in, password and all, so the scene tries that with a wrong one instead.
test "nor can anyone tell the address of a cook who is at work" with scenarios {
  set_time_limit(5m)
  two_worlds.run(
    play,
    worlds => {
      k = gala()
      k.add_preparation("Jus", 20, [1, 0])
      _ = worlds.secretly_either(
        owner: k.chef,
        outsiders: [k.bo, k.cora, anonymous()],
        () => start_work(k, "ann"),
        () => start_work(k, "amy"),
      )

      expect k.mark_made(k.bo, 0) fails _
      expect k.remove_batch(k.cora, 0) fails _
      expect k.bo.send(Server.account.sign_in("ann@example.com", "a-wrong-one")) fails _

      // These have too many inputs for the test to try every pair, so here are the real ones.
      about_beef = Server.menus.preparations_to_agree(k.id, k.menu("Beef").id)
      about_jus = Server.preparations.batches_to_agree(k.line("Jus").id, "Gravy")
      for outsider in [copy k.bo, copy k.cora, anonymous()] {
        _ = outsider.post_call(about_beef)
        _ = outsider.post_call(about_jus)
      }
    },
    except: ["POST /_calls/account/sign_in"],
  )
}

// Ann joins with an address that begins with `mailbox`, and claims a batch.
fn start_work(k: Kitchen, mailbox: Str) -> Reply {
  since = checkpoint()
  k.chef.send(Server.people.invite("Ann", "{mailbox}@example.com", :cook))
  anonymous().send(Server.reset.set_password(mailed_code(mailbox, since), "a-password"))
  signed_in(mailbox).post_call(k.claiming("Jus"))
}

// It asks the server for its routes, so one that's added later is tried too.
test "every call but those for getting in refuses a stranger, and anyone who has left"
    with scenarios {
  play(() => {
    (admin, signed_out) = (signed_in("admin"), invited("ann").0)
    expect signed_out.post("/_calls/sign_out", "").status() == 204
    var outsiders: List<TestClient> = [anonymous(), signed_out]
    for role in Role.all {
      (leaver, id) = invited("left-{role.name}", role)
      admin.send(Server.people.set_disabled(id, true))
      expect anonymous()
        .send(Server.account.sign_in("left-{role.name}@example.com", "a-password")) fails _
      outsiders.push(leaver)
    }

    var answered = List<Text>()
    for (method, path) in served_routes() {
      if outsiders.any(it => it.call(method, path, "\{}").status() != 401) { answered.push(path) }
    }

    // The rest are the page's own files, and the check that the server is up.
    expect answered.sorted() == (open_calls + ["/*", "/assets/*", "/healthz"]).sorted()
  })
}

test "a screen that was left open stops following the kitchen once its cook has left"
    with scenarios, test_tabs {
  play(() => {
    (k, (di, di_id)) = (gala(), invited("di"))
    (staying, leaving) = (k.open(k.bo), k.open(di))
    k.chef.send(Server.people.set_disabled(di_id, true))
    k.cora.send(Server.menus.add(k.id, "Lobster", 4))
    wait(1m)
    expect staying.screen().contains("Lobster") and not leaving.screen().contains("Lobster")
  })
}

// This is called for each of two users, on one server. If the test can't make an export work, it
// prints a line to add here, and a release waits for that.
fn set_up_users(name: Str) -> Customer {
  (user, signed_out, admin) = (invited(name).0, invited("old-{name}").0, signed_in("admin"))
  expect signed_out.post("/_calls/sign_out", "").status() == 204
  ((coordinator, _), (leaver, leaver_id)) =
    (invited("events-{name}", :coordinator), invited("left-{name}", :chef))
  claim_batches(admin, name, [copy user, copy leaver])

  // Each role is refused all but what's listed, so a new export starts out as only for chefs.
  for_visitors = open_calls.join(" ")
  for_everyone = "{for_visitors} {members_calls.join(" ")}"
  for_cooks = "/_calls/batches/claim_one /_calls/batches/set_made /_calls/batches/remove"
  Customer {
    people: [copy user],
    staff: [copy admin],
    staff_only: ["/_calls/people/*"],
    refused: [
      (signed_out, "/_calls/* except {for_visitors}"),
      (user, "/_calls/* except {for_everyone} {for_cooks}"),
      (coordinator, "/_calls/* except {for_everyone} /_calls/banquets/* /_calls/menus/*"),
    ],
    leavers: [(leaver, admin.new_call(Server.people.set_disabled(leaver_id, true)))],
  }
}

// Adds a banquet with one preparation, and has each cook claim a batch of it. The chef makes one
// too, and finds it still good after a move.
fn claim_batches(chef: TestClient, name: Str, cooks: [TestClient]) {
  id = chef.send(Server.banquets.add(banquets.Details { name: "Gala {name}", date: march(6) }))
  chef.send(Server.menus.add(id, "Beef", 500))
  k = Kitchen { chef, cora: chef, bo: cooks[0], cy: cooks[1], id }
  k.add_preparation("Jus", 20, [1])
  for cook in cooks { cook.send(k.claiming("Jus")) }
  edit_and_remove_a_dip(k)

  chef.send(k.claiming("Jus"))
  k.mark_made(chef, cooks.size)
  k.move_by(1)
  chef.send(k.still_good(cooks.size))
}

// The test can't make up these requests, so it copies them.
fn edit_and_remove_a_dip(k: Kitchen) {
  k.chef.send(Server.menus.add(k.id, "Fish", 5))
  uses = k.board().menus.map(menu => MenuUse { menu_id: menu.id, is_used: menu.name == "Fish" })
  k.chef.send(Server.preparations.add(k.id, RecipeForm { name: "Dip", batch_size: 20, uses }))
  k.edit_preparation("Dip", dip => { dip.batch_size = 30 })
  k.remove_preparation("Dip")
}
