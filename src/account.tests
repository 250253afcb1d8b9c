// Scenes get their users from `signed_in`, and from `invited` in people.tests.
//
// `Server.FILE.NAME(…)` makes the call that the page would. A client's `send` sends it and returns
// the result, or fails as it would on the page. `post_call` returns the whole reply.
import tasks
import test_tabs { BrowserTab, css, open_tab }
import server/scenarios {
  Checkpoint, Reply, TestClient, anonymous, as_user, becomes_true, checkpoint, last_as_reply, start,
  wait,
}
import ./kitchen { dinner }
import ./main { play }
import ./people { invited }

// Returns the code that ends the link in the newest mail to them.
pub fn mailed_code(name: Str, since: Checkpoint) -> Text {
  to_them: Text = "MAIL {name.lower_ascii()}@example.com"
  expect becomes_true(20s, () => not since.outgoing_calls(to_them).is_empty())
  line = copy last_as_reply(since.outgoing_calls(to_them)).body.lines()[0]
  Text(line.cut('#').1 else panic("the mail starts with a link"))
}

// The settings in `play` add an admin, who is `signed_in("admin")`.
pub fn signed_in(name: Str) -> TestClient {
  signing_in = Server.account.sign_in("{name}@example.com", "a-password")
  as_user(name).with_login(anonymous().post_call(signing_in))
}

pub fn sign_in_by_form(tab: BrowserTab, name: Str, password: Str) {
  tab.type("Email", "{name}@example.com")
  tab.type("Password", password)
  tab.click("Sign in")
}

test "signing in takes the right password, which its owner can change" with scenarios, test_tabs {
  play(() => {
    (_, tab) = (invited("ann"), open_tab("/"))
    sign_in_by_form(tab, "ann", "a-wrong-one")
    expect tab.is_visible("Those details don't match an account.")
    sign_in_by_form(tab, "ann", "a-password")
    tab.visit("/account")
    tab.type("Current password", "a-password")
    tab.type("New password", "another-password")
    tab.click("Change password")
    expect tab.is_visible("Your password has been changed.")
  })
}

test "a visitor to a banquet's address can only sign in, which opens it" with scenarios, test_tabs {
  play(() => {
    k = dinner()
    tab = k.open(anonymous())
    expect ["Dinner", "Beef", "Jus"].all(word => not tab.screen().contains(word))
    expect tab.texts(css("button, a")) == ["Sign in", "Forgot your password?"]
    sign_in_by_form(tab, "bo", "a-password")
    expect tab.title() == "Dinner" and tab.is_visible("Claim a batch of Jus")
  })
}

test "a stranger's request to join is refused, and makes no account and sends no mail"
    with scenarios {
  play(() => {
    (since, code) = (checkpoint(), each(none, some("k7qm-2x9d-ht4b")))
    joining = Server.account.join("ann", "ann@example.com", "a-password", code)
    expect anonymous().send(joining) fails e
      and e.kind is :forbidden
      and e.message == "You need an invitation to join."
    wait(1m)
    expect since.outgoing_calls("MAIL").is_empty() and names(signed_in("admin")) == ["Chef"]
    expect anonymous().send(Server.account.sign_in("ann@example.com", "a-password")) fails _
  })
}

test "the first chef puts in their own name" with scenarios, test_tabs {
  play(() => {
    chef = signed_in("admin")
    tab = chef.open_tab("/")
    tab.click("Your account")
    expect tab.is_visible("You're a chef.")
    tab.type("Your name, as the kitchen sees it", "Amara")
    tab.click("Change name")
    expect chef.send(Server.account.me()).name == "Amara"
  })
}

// ## Names

const taken = "Someone already has that name. Add a surname or an initial."

fn renaming(person: TestClient, name: UserName) -> calls.ExportCall<UserName> {
  Server.account.rename(Edit.of(person.send(Server.account.me()).name, name))
}

fn names(chef: TestClient) -> List<Text> { chef.send(Server.people.list()).map(it => it.name) }

test "a cook can't take another's name, even if they've left" with scenarios, test_tabs {
  play(() => {
    k = dinner()
    k.set_disabled("bo", each(false, true))
    tab = k.cy.open_tab("/account")
    for (name, is_free) in [
      ("Bo", false), (" b o", false), ("Chef", false), ("CY", true), ("Bo K", true),
    ] {
      tab.type("Your name, as the kitchen sees it", name)
      tab.click("Change name")
      expect tab.is_visible(taken) != is_free
      expect k.cy.send(Server.account.me()).name == if is_free { name } else { "cy" }
    }

    expect k.cora.send(renaming(k.cora, "Cy")) == "Cy"
  })
}

test "an invitation under someone's name makes no account and sends no mail"
    with scenarios, test_tabs {
  play(() => {
    k = dinner()
    (tab, since) = (k.chef.open_tab("/people"), checkpoint())
    tab.type("Their name", "Cora")
    tab.type("Their email", "di@example.com")
    tab.click("Invite")
    wait(1m)
    expect tab.is_visible(taken) and since.outgoing_calls("MAIL").is_empty()
    expect names(k.chef) == ["Chef", "cora", "bo", "cy"]
  })
}

test "an invitation holds its name until it's withdrawn, and can be sent again under it"
    with scenarios {
  play(() => {
    k = dinner()
    k.chef.send(Server.people.invite("Di", "di@example.com", :cook))
    expect k.cy.send(renaming(k.cy, "di")) fails e and e.message == taken
    expect k.chef.send(Server.people.invite("Di", "ed@example.com", :cook)) fails e
      and e.message == taken
    expect k.chef.send(Server.people.invite("Bo", "di@example.com", :cook)) fails e
      and e.message == taken

    k.chef.send(Server.people.invite("Di", "di@example.com", :cook))
    k.chef.send(Server.people.withdraw(people.id_of(k.chef, "di")))
    expect k.cy.send(renaming(k.cy, "Di")) == "Di"
  })
}

test "of two who ask for a name at once, just one gets it" with scenarios {
  play(() => {
    k = dinner()
    (by_bo, by_cy, is_invited) = (renaming(k.bo, "Sam"), renaming(k.cy, "Sam"), each(false, true))
    inviting = Server.people.invite("Sam", "sam@example.com", :cook)
    replies = simulate(only: [], () => tasks.map_index(2, i => {
      if i == 0 { return k.bo.post_call(by_bo) }
      if is_invited { k.chef.post_call(inviting) } else { k.cy.post_call(by_cy) }
    }))

    expect replies.count(reply => reply.contains(taken)) == 1
    expect names(k.chef).count(name => name == "Sam") == 1
  })
}

test "a chef who's added at start-up gets in, with a name of their own" with scenarios {
  play(() => {
    _ = invited("chef2")
    start(["ADMIN_EMAIL=relief@example.com"])
    expect names(signed_in("relief")) == ["Chef", "chef2", "Chef 3"]
  })
}
