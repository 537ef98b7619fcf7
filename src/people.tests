import test_tabs { css, open_tab }
import server/scenarios { TestClient, anonymous, checkpoint, wait }
import ./account { head_judge, mailed_code, sign_in_by_form, signed_in }
import ./main { play }
import ./reset

// Returns someone whom the head judge has invited, and their account's id.
pub fn invited(name: Str, role: Role) -> (TestClient, Text) {
  (judge, since) = (head_judge(), checkpoint())
  judge.send(Server.people.invite(name, "{name}@example.com", role))
  anonymous().send(Server.reset.set_password(mailed_code(name, since), "a-password"))
  (signed_in(name), id_of(judge, name))
}

pub fn teacher(name: Str) -> TestClient { invited(name, :teacher).0 }

fn id_of(judge: TestClient, name: Str) -> Text {
  everyone = judge.send(Server.people.list())
  copy (everyone.first_where(it => it.email == "{name}@example.com") else panic("not listed")).id
}

test "the head judge invites a deputy, demotes them, and disables them" with scenarios, test_tabs {
  play(() => {
    (office, since) = (head_judge().open_tab("/staff"), checkpoint())
    office.type("Their name", "ann")
    office.type("Their email", "ann@example.com")
    office.type("Their role", "Head judge")
    office.click("Invite")
    anonymous().send(Server.reset.set_password(mailed_code("ann", since), "a-password"))

    ann = signed_in("ann")
    expect ann.send(Server.people.list()).size == 2
    office.click("Make ann@example.com teacher")
    expect ann.send(Server.people.list()) fails e and e.kind is :forbidden
    office.click("Disable ann@example.com")
    expect ann.send(Server.people.list()) fails e and e.kind is :signed_out
  })
}

test "an invitation that's deleted sets no password, and isn't listed" with scenarios, test_tabs {
  play(() => {
    (judge, since) = (head_judge(), checkpoint())
    judge.send(Server.people.invite("Ann", "ann@example.com", :teacher))
    (code, office) = (mailed_code("ann", since), judge.open_tab("/staff"))
    office.click("Delete ann@example.com")
    expect office.texts(css(".list small")) == ["Head judge · judge@example.com"]
    expect anonymous().send(Server.reset.set_password(code, "a-password")) fails e
      and e.message == "This link has been used or has expired."
  })
}

test "a teacher who is disabled can't sign in until they're enabled" with scenarios, test_tabs {
  play(() => {
    (_, office) = (teacher("bo"), head_judge().open_tab("/staff"))
    office.click("Disable bo@example.com")
    tab = open_tab("/events", browser: "phone")
    sign_in_by_form(tab, "bo", "a-password")
    expect tab.is_visible("That account has been disabled.")
    wait(1s)  // or each press could be taken for half of a double one
    office.click("Enable bo@example.com")
    sign_in_by_form(tab, "bo", "a-password")
    expect tab.is_visible("Account menu")
  })
}

test "a teacher can't invite anyone, give a role or disable an account" with scenarios {
  play(() => {
    (ann, _) = (teacher("ann"), teacher("bo"))
    inviting = Server.people.invite("cy", "cy@example.com", :teacher)
    expect ann.send(inviting) fails e and e.kind is :forbidden
    for person in head_judge().send(Server.people.list()) {
      expect ann.send(Server.people.set_role(person.id, :head_judge)) fails e
        and e.kind is :forbidden
      expect ann.send(Server.people.set_disabled(person.id, true)) fails e and e.kind is :forbidden
    }
  })
}

test "a head judge can disable another, even the first, but not themselves" with scenarios {
  play(() => {
    ((ann, ann_id), first) = (invited("ann", :head_judge), head_judge())
    ann.send(Server.people.set_disabled(id_of(ann, "judge"), true))
    expect first.send(Server.people.list()) fails e and e.kind is :signed_out
    expect ann.send(Server.people.set_disabled(ann_id, true)) fails e and e.kind is :forbidden
  })
}
