import tasks
import test_tabs { css }
import server/scenarios { TestClient, anonymous, checkpoint, kill, start, wait }
import ./account { mailed_code, signed_in }
import ./main { edit_saved_data, play, play_after, try_on_saved_data }
import ./people
import ./reset
import ./roles { Role }

// Returns someone whom the first chef has invited, and their account's id.
pub fn invited(name: Str, role: Role = :cook) -> (TestClient, Text) {
  (admin, since) = (signed_in("admin"), checkpoint())
  admin.send(Server.people.invite(name, "{name}@example.com", role))
  anonymous().send(Server.reset.set_password(mailed_code(name, since), "a-password"))
  (signed_in(name), id_of(admin, name))
}

pub fn id_of(staff: TestClient, name: Str) -> Text {
  everyone = staff.send(Server.people.list())
  copy (everyone.first_where(it => it.email == "{name}@example.com") else panic("not listed")).id
}

test "a chef invites another, demotes them, and disables them" with scenarios, test_tabs {
  play(() => {
    (office, since) = (signed_in("admin").open_tab("/"), checkpoint())
    office.click("People")
    office.type("Their name", "ann")
    office.type("Their email", "ann@example.com")
    office.type("Their role", "chef")
    office.click("Invite")
    expect office.texts(css("tbody td"))[..4] == ["ann", "ann@example.com", "chef", "invited"]
    anonymous().send(Server.reset.set_password(mailed_code("ann", since), "a-password"))

    ann = signed_in("ann")
    expect ann.send(Server.people.list()).size == 2
    office.click("Change ann@example.com")
    office.click("Make cook")
    expect ann.send(Server.people.list()) fails e and e.kind is :forbidden
    office.click("Change ann@example.com")
    office.click("Disable")
    expect ann.send(Server.people.list()) fails e and e.kind is :signed_out
    expect office.texts(css("tbody td"))[..4] == ["ann", "ann@example.com", "cook", "disabled"]
  })
}

test "only a chef can invite someone, give a role or disable an account" with scenarios {
  play(() => {
    ((ann, ann_id), (_, bo_id)) = (invited("ann", each(:cook, :coordinator)), invited("bo"))
    inviting = Server.people.invite("cy", "cy@example.com", :cook)
    expect ann.send(inviting) fails e and e.kind is :forbidden
    expect ann.send(Server.people.set_role(ann_id, :chef)) fails e and e.kind is :forbidden
    expect ann.send(Server.people.set_disabled(bo_id, true)) fails e and e.kind is :forbidden
  })
}

test "a chef can disable another, even the first, but not themselves" with scenarios {
  play(() => {
    ((ann, ann_id), first) = (invited("ann", :chef), signed_in("admin"))
    ann.send(Server.people.set_disabled(id_of(ann, "admin"), true))
    expect first.send(Server.people.list()) fails e and e.kind is :signed_out
    expect ann.send(Server.people.set_disabled(ann_id, true)) fails e and e.kind is :forbidden
  })
}

test "a withdrawn invitation lets nobody in, and one that's accepted can't be withdrawn"
    with scenarios {
  play(() => {
    ((bo, bo_id), admin, since) = (invited("bo"), signed_in("admin"), checkpoint())
    admin.send(Server.people.invite("ann", "ann@example.com", :chef))
    code = mailed_code("ann", since)
    admin.send(Server.people.withdraw(id_of(admin, "ann")))
    expect anonymous().send(Server.reset.set_password(code, "a-password")) fails _
    expect anonymous().send(Server.account.sign_in("ann@example.com", "a-password")) fails _

    expect admin.send(Server.people.withdraw(bo_id)) fails _
    expect admin.send(Server.people.invite("Robert", "bo@example.com", :chef)) fails _
    me = bo.send(Server.account.me())
    expect me.name == "bo" and me.role is :cook
  })
}

test "a chef who has left or been demoted can't come back by an invitation that they sent"
    with scenarios {
  play(() => {
    ((ann, ann_id), admin, since) = (invited("ann", :chef), signed_in("admin"), checkpoint())
    ann.send(Server.people.invite("New hire", "anns-other@example.com", :chef))
    code = mailed_code("anns-other", since)
    admin.send(
      each(Server.people.set_disabled(ann_id, true), Server.people.set_role(ann_id, :cook))
    )
    expect anonymous().send(Server.reset.set_password(code, "a-password")) fails _
    expect admin.send(Server.people.list()).map(it => it.name) == ["Chef", "ann"]
  })
}

test "an invitation that has expired or been disabled doesn't keep its sender from being disabled"
    with scenarios {
  play(() => {
    ((ann, ann_id), admin) = (invited("ann", :chef), signed_in("admin"))
    for name in ["di", "ed"] {
      ann.send(Server.people.invite(name, "{name}@example.com", :chef))
    }

    ann.send(Server.people.set_disabled(id_of(ann, "di"), true))
    wait(8 * 24h)
    admin.send(Server.people.set_disabled(ann_id, true))
    expect admin.send(Server.people.list()).map(it => (it.name, it.is_disabled))
      == [("Chef", false), ("ann", true)]
  })
}

test "an invitation that races with its sender's leaving doesn't outlast them" with scenarios {
  play(() => {
    ((ann, ann_id), admin) = (invited("ann", :chef), signed_in("admin"))
    inviting = Server.people.invite("New hire", "anns-other@example.com", :chef)
    _ = simulate(only: [], () => tasks.map_index(2, i => {
      if i == 0 { return ann.post_call(inviting) }
      admin.post_call(Server.people.set_disabled(ann_id, true))
    }))

    expect admin.send(Server.people.list()).map(it => it.name) == ["Chef", "ann"]
  })
}

test "of two chefs who disable each other at once, one is left" with scenarios {
  play(() => {
    ((ann, ann_id), admin) = (invited("ann", :chef), signed_in("admin"))
    (chefs, targets) = ([copy ann, copy admin], [id_of(ann, "admin"), ann_id])
    _ = simulate(only: [], () => tasks.map_index(2, i => {
      chefs[i].post_call(Server.people.set_disabled(targets[i], true))
    }))

    expect chefs.count(chef => chef.post_call(Server.people.list()).status() == 200) == 1
  })
}

// ## After an upgrade

// Leaves Al's invitations as an earlier release did, which didn't record who sent one.
fn forget_what_al_sent() {
  edit_saved_data(db => {
    for id, inviter_id in db.inviters.all().to_map() {
      if account.name_of(db, inviter_id) == "al" { db.inviters.remove(id) }
    }
  })
}

// Returns the link's code.
fn send_link(chef: TestClient, name: Str, role: Role) -> Text {
  since = checkpoint()
  chef.send(Server.people.invite(name, "{name}@example.com", role))
  mailed_code(name, since)
}

fn is_accepted(code: Str) -> Bool {
  anonymous().post_call(Server.reset.set_password(code, "a-password")).status() == 200
}

test "an invitation whose sender isn't known is withdrawn at the start, and can be sent again"
    with scenarios {
  play_after(forget_what_al_sent, () => {
    ((al, al_id), admin) = (invited("al", :chef), signed_in("admin"))
    (old_code, recorded_code) = (send_link(al, "alt", :chef), send_link(admin, "cy", :cook))
    expect is_accepted(send_link(al, "bo", :cook))
    start([])
    for name in ["al", "bo"] {
      expect signed_in(name).send(Server.account.me()).name == name
    }

    if each(true, false) { admin.send(Server.people.set_disabled(al_id, true)) }
    expect not is_accepted(old_code)
    expect admin.send(Server.people.list()).map(it => it.name) == ["Chef", "al", "cy", "bo"]

    new_code = send_link(admin, "alt", :cook)
    if each(true, false) { start([]) }
    expect not is_accepted(old_code) and is_accepted(new_code) and is_accepted(recorded_code)
    expect signed_in("alt").send(Server.account.me()).role is :cook
  })
}

test "the address of such an invitation is free for a chef who's added at that start"
    with scenarios {
  play_after(forget_what_al_sent, () => {
    _ = send_link(invited("al", :chef).0, "relief", :cook)
    start(["ADMIN_EMAIL=relief@example.com"])
    expect signed_in("relief").send(Server.account.me()).role is :chef
  })
}

// The rules' own tests have no accounts, so this one needs a store.
fn try_removing_names() {
  removed = try_on_saved_data(db => {
    ids = db.names.all().keys()
    for id in ids { db.names.remove(id) }
    ids.size
  })

  // There are no names before the first start.
  expect removed is none | some(0)
}

test "the server can't remove the name of someone who still has an account" with scenarios {
  play_after(try_removing_names, () => {
    start([])
    expect signed_in("admin").send(Server.account.me()).name == "Chef"
  })
}

// ## Drawn runs

// The hosts start as chefs, and invite the newcomers. The first chef does the rest. At a restart,
// Al's invitations are as an earlier release left them.
type Host = ann | bo | al
type Newcomer = di | ed | flo

type Step =
  | invite(Host, Newcomer, Role)
  | accept(Newcomer)
  | set_role(Host, Role)
  | set_disabled(Host, Bool)
  | restart

type Steps = List<Step> where it.size <= 12

data Link { host: Host, code: Text, is_good: Bool = true }

// `links` has the latest one that each newcomer was sent.
data Office {
  demoted: Set<Host> = Set(),
  disabled: Set<Host> = Set(),
  links: Map<Newcomer, Link> = Map(),
  joined: Set<Newcomer> = Set(),
}

fn Office.is_chef(self, host: Host) -> Bool { not @demoted.has(host) and not @disabled.has(host) }

fn Office.take_step(edit self, admin: TestClient, step: Step) {
  match step {
    :invite(host, newcomer, role) if @is_chef(host) and not @joined.has(newcomer) => {
      @links[newcomer] = Link { host, code: send_link(signed_in(host.name), newcomer.name, role) }
    }
    :invite(_, _, _) => {}
    :accept(newcomer) => {
      link = @links.swap_remove(newcomer) else return
      expect is_accepted(link.code) == link.is_good
      if link.is_good { @joined.add(newcomer) }
    }
    :set_role(host, role) => {
      admin.send(Server.people.set_role(id_of(admin, host.name), role))
      if role is :chef { _ = @demoted.swap_remove(host) } else { @demoted.add(host) }
    }
    :set_disabled(host, is_disabled) => {
      admin.send(Server.people.set_disabled(id_of(admin, host.name), is_disabled))
      if is_disabled { @disabled.add(host) } else { _ = @disabled.swap_remove(host) }
    }
    :restart => {
      kill()
      start([])
    }
  }

  for newcomer in @links.keys() {
    host = @links[newcomer].host
    if not @is_chef(host) or (step is :restart and host is :al) { @links[newcomer].is_good = false }
  }
}

test "an invitation works just if its latest sender is known to have stayed a chef" (steps: Steps)
    with scenarios {
  set_time_limit(5m)
  play_after(forget_what_al_sent, () => {
    admin = signed_in("admin")
    for host in Host.all { _ = invited(host.name, :chef) }
    opening: List<Step> = [
      :invite(:al, :flo, :chef), :restart, :invite(:ann, :di, :chef), :invite(:bo, :ed, :cook),
    ]
    var office = Office {}
    for step in opening + steps + Newcomer.all.map(it => Step.accept(it)) {
      office.take_step(admin, step)
    }

    // Those who joined stay, whatever has become of their host, and nobody else is left waiting.
    newcomers = admin.send(Server.people.list())[4..].map(it => (it.name, it.is_disabled))
    expect newcomers.sorted()
      == Newcomer.all.filter(it => office.joined.has(it)).map(it => (Text(it.name), false))
  })
}
