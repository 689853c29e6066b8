import test_tabs { open_tab }
import server/scenarios { TestClient, anonymous, checkpoint }
import ./account { mailed_code, signed_in }
import ./main { play }
import ./people
import ./reset
import ./roles { Role }

// Returns someone whom the admin has invited, and their account's id.
pub fn invited(name: Str, role: Role = :worker) -> (TestClient, Text) {
  (admin, since) = (signed_in("admin"), checkpoint())
  admin.send(Server.people.invite(name, "{name}@example.com", role))
  anonymous().send(Server.reset.set_password(mailed_code(name, since), "a-password"))
  (signed_in(name), id_of(admin, name))
}

fn id_of(staff: TestClient, name: Str) -> Text {
  everyone = staff.send(Server.people.list())
  copy (everyone.first_where(it => it.email == "{name}@example.com") else panic("not listed")).id
}

test "an admin invites someone as a manager, demotes them, and disables them"
    with scenarios, test_tabs {
  play(() => {
    (office, since) = (signed_in("admin").open_tab("/account"), checkpoint())
    office.click("Admin")
    office.click("People")
    office.type("Their name", "ann")
    office.type("Their email", "ann@example.com")
    office.type("Their role", "manager")
    office.click("Invite")
    anonymous().send(Server.reset.set_password(mailed_code("ann", since), "a-password"))

    ann = signed_in("ann")
    expect ann.send(Server.people.list()).size == 2
    office.click("Change ann@example.com")
    office.click("Make worker")
    expect ann.send(Server.people.list()) fails e and e.kind is :forbidden
    office.click("Change ann@example.com")
    office.click("Disable")
    expect ann.send(Server.people.list()) fails e and e.kind is :signed_out
  })
}

test "a manager can't give a role, or change their equals or an admin" with scenarios {
  play(() => {
    ((ann, _), _) = (invited("ann", :manager), invited("bo", :manager))
    inviting = Server.people.invite("cy", "cy@example.com", :manager)
    expect ann.send(inviting) fails e and e.kind is :forbidden
    for person in ann.send(Server.people.list()) {
      expect ann.send(Server.people.set_disabled(person.id, true)) fails e and e.kind is :forbidden
    }
  })
}

test "an admin can disable another, even the first, but not themselves" with scenarios {
  play(() => {
    ((ann, ann_id), first) = (invited("ann", :admin), signed_in("admin"))
    ann.send(Server.people.set_disabled(id_of(ann, "admin"), true))
    expect first.send(Server.people.list()) fails e and e.kind is :signed_out
    expect ann.send(Server.people.set_disabled(ann_id, true)) fails e and e.kind is :forbidden
  })
}

// Has someone invite `name`, and returns the code that's mailed.
fn invitation_from(inviter: TestClient, name: Str, role: Role) -> Text {
  since = checkpoint()
  inviter.send(Server.people.invite(name, "{name}@example.com", role))
  mailed_code(name, since)
}

fn join_with(code: Str) {
  anonymous().send(Server.reset.set_password(code, "a-password"))
}

test "an admin who's been disabled can't get back in by an invitation that they sent"
    with scenarios {
  play(() => {
    (ann, ann_id) = invited("ann", :admin)
    code = invitation_from(ann, "ann-at-home", :admin)
    signed_in("admin").send(Server.people.set_disabled(ann_id, true))
    expect join_with(code) fails e and e.message == "This link has been used or has expired."
  })
}

type Fate = stays | disabled | disabled_and_enabled | given(Role)

test "an invitation ends exactly when whoever last sent it is disabled or demoted" with scenarios {
  set_time_limit(2m)
  (role, offered) =
    each((Role.manager, Role.worker), (Role.admin, Role.worker), (Role.admin, Role.admin))
  fate: Fate = each(
    :stays,
    :disabled,
    :disabled_and_enabled,
    :given(:worker),
    :given(:manager),
    :given(:admin),
  )
  play(() => {
    (admin, (ann, ann_id)) = (signed_in("admin"), invited("ann", role))
    join_with(invitation_from(ann, "joined", offered))
    _ = invitation_from(admin, "hers", :worker)
    hers = invitation_from(ann, "hers", offered)
    _ = invitation_from(ann, "theirs", offered)
    theirs = invitation_from(admin, "theirs", offered)

    match fate {
      :stays => admin.send(Server.people.set_disabled(ann_id, false))
      :disabled => admin.send(Server.people.set_disabled(ann_id, true))
      :disabled_and_enabled => {
        for is_disabled in [true, false] {
          admin.send(Server.people.set_disabled(ann_id, is_disabled))
        }
      }
      :given(new_role) => admin.send(Server.people.set_role(ann_id, new_role))
    }

    is_trusted = fate is :stays or (fate is :given(new_role) and new_role.rank() >= role.rank())
    expect admin.send(Server.people.list()).any(it => it.name == "hers") == is_trusted
    if is_trusted {
      join_with(hers)
    } else {
      expect join_with(hers) fails e and e.message == "This link has been used or has expired."
    }

    join_with(theirs)
    expect signed_in("joined").send(Server.account.profile()).name == "joined"
  })
}

test "a manager can be disabled even if someone whom they invited has been promoted or disabled"
    with scenarios {
  play(() => {
    (admin, (ann, ann_id)) = (signed_in("admin"), invited("ann", :manager))
    for name in ["bo", "cy"] { _ = invitation_from(ann, name, :worker) }
    admin.send(Server.people.set_role(id_of(admin, "bo"), :admin))
    admin.send(Server.people.set_disabled(id_of(admin, "cy"), true))
    admin.send(Server.people.set_disabled(ann_id, true))
    expect admin.send(Server.people.list()).map(it => it.name) == ["Admin", "ann"]
  })
}
