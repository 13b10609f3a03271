import test_tabs { css, open_tab }
import server/scenarios { anonymous, checkpoint, wait }
import ./account
import ./helpers/company { company }
import ./helpers/users { id_of, invited, mailed_code, signed_in }
import ./history
import ./main { play }
import ./reset
import ./roles { Role }

test "an admin invites someone as an analyst, demotes them, and disables them"
    with scenarios, test_tabs {
  play(() => {
    (office, since) = (signed_in("admin").open_tab("/account"), checkpoint())
    office.click("People")
    office.type("Their name", "ann")
    office.type("Their email", "ann@example.com")
    office.type("Their role", "Analyst")
    office.click("Invite")
    anonymous().send(Server.reset.set_password(mailed_code("ann", since), "a-password"))

    ann = signed_in("ann")
    expect ann.send(Server.people.list()).size == 2
    office.click("Make ann@example.com member")
    expect ann.send(Server.people.list()) fails e and e.kind is :forbidden
    office.click("Disable ann@example.com")
    expect ann.send(Server.people.list()) fails e and e.kind is :signed_out
  })
}

test "an analyst can't give a role, or change their equals or an admin" with scenarios {
  play(() => {
    (ann, _) = (invited("ann", :analyst), invited("bo", :analyst))
    inviting = Server.people.invite("cy", "cy@example.com", :analyst)
    expect ann.send(inviting) fails e and e.kind is :forbidden
    for person in ann.send(Server.people.list()) {
      expect ann.send(Server.people.set_disabled(person.id, true)) fails e and e.kind is :forbidden
    }
  })
}

test "only an admin invites someone, or invites them again" with scenarios {
  play(() => {
    (team, admin) = (company(), signed_in("admin"))
    inviting = Server.people.invite("Bruno Lima", "eva2@example.com", :member)
    (listed, at_first) = (admin.send(Server.people.list()), checkpoint())
    for other in [team.eva, team.bruno] {
      expect other.send(inviting) fails e and e.kind is :forbidden
    }

    wait(1m)
    expect at_first.outgoing_calls("MAIL").is_empty() and admin.send(Server.people.list()) == listed

    admin.send(Server.people.invite("Eva Reis", "eva2@example.com", :member))
    code = mailed_code("eva2", at_first)
    (relisted, later) = (admin.send(Server.people.list()), checkpoint())
    expect team.eva.send(inviting) fails e and e.kind is :forbidden
    wait(1m)
    expect later.outgoing_calls("MAIL").is_empty() and admin.send(Server.people.list()) == relisted

    anonymous().send(Server.reset.set_password(code, "a-password"))
    expect signed_in("eva2").send(Server.account.my_name()) == "Eva Reis"
  })
}

test "an analyst has no form for inviting, and can still disable, enable and delete an invitation"
    with scenarios, test_tabs {
  play(() => {
    team = company()
    signed_in("admin").send(Server.people.invite("Davi", "davi@example.com", :member))
    tab = team.eva.open_tab("/people")
    expect tab.count(css("main form")) == 0 and not tab.is_visible("Invite someone")
    tab.click("Disable bruno@example.com")
    expect team.bruno.send(Server.account.my_name()) fails e and e.kind is :signed_out
    tab.click("Enable bruno@example.com")
    expect signed_in("bruno").send(Server.account.my_name()) == "Bruno Lima"
    tab.click("Delete davi@example.com")
    expect not tab.has_text(css(".people"), "Davi")
  })
}

test "whatever is done to someone's account, the history keeps their name" with scenarios {
  play(() => {
    (team, admin) = (company(), signed_in("admin"))
    name = each("carla", "eva")  // One has only written, and one has only decided.
    id = id_of(admin, name)
    for step in ["disable", "enable", "make analyst", "make member", "invite again", "delete"] {
      reply = match step {
        "disable" => admin.post_call(Server.people.set_disabled(id, true))
        "enable" => admin.post_call(Server.people.set_disabled(id, false))
        "make analyst" => admin.post_call(Server.people.set_role(id, :analyst))
        "make member" => admin.post_call(Server.people.set_role(id, :member))
        "invite again" =>
          admin.post_call(Server.people.invite("Someone else", "{name}@example.com", :member))
        else => admin.post_call(Server.people.withdraw(id))
      }

      expect (reply.status() < 300) == (step is not "invite again" | "delete")
      expect team.ana.send(Server.history.of(4)).map(it => (it.author, it.event))
        == [("Carla Mendes", :proposed), ("Eva Rocha", :approved)]
    }
  })
}

test "an invitation's name can be corrected until it's accepted" with scenarios {
  play(() => {
    signed_in("admin").send(Server.people.invite("Ana Suza", "ana@example.com", :member))
    wait(1m)
    expect invited("ana", full_name: "Ana Souza").send(Server.account.my_name()) == "Ana Souza"
  })
}

test "an admin can disable another, even the first, but not themselves" with scenarios {
  play(() => {
    (ann, first) = (invited("ann", :admin), signed_in("admin"))
    ann_id = id_of(ann, "ann")
    ann.send(Server.people.set_disabled(id_of(ann, "admin"), true))
    expect first.send(Server.people.list()) fails e and e.kind is :signed_out
    expect ann.send(Server.people.set_disabled(ann_id, true)) fails e and e.kind is :forbidden
  })
}

test "the sign-in form names just the roles that can invite" with scenarios, test_tabs {
  play(() => {
    role = each(Role.all)
    inviting = Server.people.invite("Davi", "davi@example.com", :member)
    can_invite = invited("ann", role).post_call(inviting).status() < 300
    expect open_tab("/", browser: "newcomer").has_text(css(".sign-in"), role.name) == can_invite
  })
}
