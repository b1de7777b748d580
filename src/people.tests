import calls { Edit }
import test_tabs { css }
import server/scenarios { anonymous, checkpoint }
import ./district {
  accept_first_waiting, in_month, invited, mailed_code, new_district, person, rename, signed_in,
}
import ./main { play }
import ./people
import ./review
import ./reset
import ./roles { Role }

test "an admin invites someone as a clerk, demotes them, and disables them"
    with scenarios, test_tabs {
  play(() => {
    (office, since) = (signed_in("admin").open_tab("/people"), checkpoint())
    office.type("Their name", "ann")
    office.type("Their email", "ann@example.com")
    office.type("Their role", "clerk")
    office.click("Invite")
    anonymous().send(Server.reset.set_password(mailed_code("ann", since), "a-password"))

    ann = signed_in("ann")
    expect ann.send(Server.people.list()).size == 2
    office.click("Make ann@example.com traveler")
    expect ann.send(Server.people.list()) fails e and e.kind is :forbidden
    office.click("Disable ann@example.com")
    expect ann.send(Server.people.list()) fails e and e.kind is :signed_out
  })
}

test "a clerk can't give a role, or change their equals or an admin" with scenarios {
  play(() => {
    (ann, _) = (invited("ann", :clerk), invited("bo", :clerk))
    inviting = Server.people.invite("cy", "cy@example.com", :clerk)
    expect ann.send(inviting) fails e and e.kind is :forbidden
    for listed in ann.send(Server.people.list()) {
      expect ann.send(Server.people.set_disabled(listed.id, true)) fails e and e.kind is :forbidden
    }
  })
}

test "an admin can disable another, even the first, but not themselves" with scenarios {
  play(() => {
    (ann, first) = (invited("ann", :admin), signed_in("admin"))
    ann.send(Server.people.set_disabled(person(ann, "admin").id, true))
    expect first.send(Server.people.list()) fails e and e.kind is :signed_out
    expect ann.send(Server.people.set_disabled(person(ann, "ann").id, true)) fails e
      and e.kind is :forbidden
  })
}

test "a corrected name shows on an accepted claim, its history and the spreadsheet"
    with scenarios, test_tabs {
  play(() => {
    district = new_district()
    (clerk, ann) = (copy district.clerk, district.claimant("ann"))
    accept_first_waiting(clerk)
    reading = Server.review.one(person(clerk, "ann").id, in_month("2027-02"), 1)
    (was, sheet) = (clerk.send(reading), clerk.get("/payroll/2027-02").body)

    tab = clerk.open_tab("/people")
    expect not tab.is_visible("Correct name of admin@example.com")
    tab.click("Correct name of ann@example.com")
    expect tab.value("Corrected name") == "ann"
    for refused in [" ", "n".repeat(101)] {
      tab.type("Corrected name", refused)
      tab.click("Save name")
      expect tab.is_visible("Enter a name of up to 100 characters.")
    }

    tab.type("Corrected name", "Anne Ruiz")
    tab.click("Save name")
    expect tab.has_text(css(".people"), "Anne Ruiz") and not tab.is_visible("Save name")

    var expected = review.Review { ..was, traveler: "Anne Ruiz" }
    expected.history[0].by = "Anne Ruiz"
    expect clerk.send(reading) == expected
    expect clerk.get("/payroll/2027-02").body.replace(`"`, "")
      == sheet.replace(`"`, "").replace("\nann,", "\nAnne Ruiz,")
    expect ann.open_tab("/months/2027-02").texts(css(".history div span"))
      == ["Sent by Anne Ruiz", "Accepted by cy"]
  })
}

test "a clerk corrects their own name or a traveler's, an admin anyone's, and a traveler nobody's"
    with scenarios {
  play(() => {
    for (name, role) in [
      ("ann", Role.traveler),
      ("bo", :traveler),
      ("cy", :clerk),
      ("di", :clerk),
      ("ed", :admin),
    ] {
      _ = invited(name, role)
    }

    admin = signed_in("admin")
    everyone: List<Text> = ["admin", "ann", "bo", "cy", "di", "ed"]
    for (caller, allowed) in [
      ("ann", List<Text>()),
      ("cy", ["ann", "bo", "cy"]),
      ("admin", everyone),
    ] {
      client = signed_in(caller)
      for name in everyone {
        id = person(admin, name).id
        was = UserName(person(admin, name).name)
        renaming = Server.people.rename(id, Edit.of(was, UserName("{was}+")))
        if allowed.has(name) {
          expect client.send(renaming) == "{was}+" and person(admin, name).name == "{was}+"
        } else {
          expect client.send(renaming) fails e and e.kind is :forbidden
          expect person(admin, name).name == was
        }
      }
    }
  })
}

test "a screen that's out of date doesn't undo another's correction" with scenarios {
  play(() => {
    (_, clerk) = (invited("ann"), invited("cy", :clerk))
    id = person(clerk, "ann").id
    rename(signed_in("admin"), "ann", "Anne")
    expect clerk.send(Server.people.rename(id, Edit.of(UserName("ann"), UserName("Ann")))) fails e
      and e.message.contains("changed")
  })
}

test "a clerk can't change an admin's name by inviting them again" with scenarios {
  play(() => {
    (admin, clerk) = (signed_in("admin"), invited("cy", :clerk))
    admin.send(Server.people.invite("ed", "ed@example.com", :admin))
    for name in ["admin", "ed"] {
      expect clerk.send(Server.people.invite("Mallory", "{name}@example.com", :traveler)) fails _
    }

    expect admin.send(Server.people.list()).map(it => it.name).sorted() == ["Admin", "cy", "ed"]
  })
}
