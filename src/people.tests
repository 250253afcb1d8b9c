import test_tabs { css }
import server/scenarios { TestClient, anonymous, checkpoint }
import ./account { mailed_code, signed_in }
import ./main { play }
import ./people
import ./reset
import ./roles { Role }

// Returns someone whom the first chef has invited, and their account's id.
pub fn invited(name: Str, role: Role = :cook) -> (TestClient, Text) {
  (admin, since) = (signed_in("admin"), checkpoint())
  admin.send(Server.people.invite(name, "{name}@example.com", role))
  anonymous().send(Server.reset.set_password(mailed_code(name, since), "a-password"))
  (signed_in(name), id_of(admin, name))
}

fn id_of(staff: TestClient, name: Str) -> Text {
  everyone = staff.send(Server.people.list())
  copy (everyone.first_where(it => it.email == "{name}@example.com") else panic("not listed")).id
}

test "a chef invites another, demotes them, and disables them" with scenarios, test_tabs {
  play(() => {
    (office, since) = (signed_in("admin").open_tab("/"), checkpoint())
    office.click("People")
    office.type("Their name", "ann")
    office.type("Their email", "ann@example.com")
    office.type("Their role", "chef")
    office.click("Invite")
    expect office.texts(css("tbody td"))[..4] == ["ann", "ann@example.com", "chef", "invited"]
    anonymous().send(Server.reset.set_password(mailed_code("ann", since), "a-password"))

    ann = signed_in("ann")
    expect ann.send(Server.people.list()).size == 2
    office.click("Change ann@example.com")
    office.click("Make cook")
    expect ann.send(Server.people.list()) fails e and e.kind is :forbidden
    office.click("Change ann@example.com")
    office.click("Disable")
    expect ann.send(Server.people.list()) fails e and e.kind is :signed_out
    expect office.texts(css("tbody td"))[..4] == ["ann", "ann@example.com", "cook", "disabled"]
  })
}

test "only a chef can invite someone, give a role or disable an account" with scenarios {
  play(() => {
    ((ann, ann_id), (_, bo_id)) = (invited("ann", each(:cook, :coordinator)), invited("bo"))
    inviting = Server.people.invite("cy", "cy@example.com", :cook)
    expect ann.send(inviting) fails e and e.kind is :forbidden
    expect ann.send(Server.people.set_role(ann_id, :chef)) fails e and e.kind is :forbidden
    expect ann.send(Server.people.set_disabled(bo_id, true)) fails e and e.kind is :forbidden
  })
}

test "a chef can disable another, even the first, but not themselves" with scenarios {
  play(() => {
    ((ann, ann_id), first) = (invited("ann", :chef), signed_in("admin"))
    ann.send(Server.people.set_disabled(id_of(ann, "admin"), true))
    expect first.send(Server.people.list()) fails e and e.kind is :signed_out
    expect ann.send(Server.people.set_disabled(ann_id, true)) fails e and e.kind is :forbidden
  })
}

test "a withdrawn invitation lets nobody in, and one that's accepted can't be withdrawn"
    with scenarios {
  play(() => {
    ((bo, bo_id), admin, since) = (invited("bo"), signed_in("admin"), checkpoint())
    admin.send(Server.people.invite("ann", "ann@example.com", :chef))
    code = mailed_code("ann", since)
    admin.send(Server.people.withdraw(id_of(admin, "ann")))
    expect anonymous().send(Server.reset.set_password(code, "a-password")) fails _
    expect anonymous().send(Server.account.sign_in("ann@example.com", "a-password")) fails _

    expect admin.send(Server.people.withdraw(bo_id)) fails _
    expect admin.send(Server.people.invite("Robert", "bo@example.com", :chef)) fails _
    me = bo.send(Server.account.me())
    expect me.name == "bo" and me.role is :cook
  })
}

test "a chef who has left or been demoted can't come back by an invitation that they sent"
    with scenarios {
  play(() => {
    ((ann, ann_id), admin, since) = (invited("ann", :chef), signed_in("admin"), checkpoint())
    ann.send(Server.people.invite("New hire", "anns-other@example.com", :chef))
    code = mailed_code("anns-other", since)
    admin.send(
      each(Server.people.set_disabled(ann_id, true), Server.people.set_role(ann_id, :cook))
    )
    expect anonymous().send(Server.reset.set_password(code, "a-password")) fails _
    expect admin.send(Server.people.list()).map(it => it.name) == ["Chef", "ann"]
  })
}
