import test_tabs { css }
import server/scenarios
import ./account { joined, signed_in }
import ./main { play }

test "a clerk adds schools, which are listed by name" with scenarios, test_tabs {
  play(() => {
    tab = signed_in("admin").open_tab("/schools")
    expect tab.is_visible("No schools yet")
    for name in ["Cedar", " alder ", "Birch"] {
      tab.type("New school", name)
      tab.click("Add school")
    }

    expect tab.texts(css(".school-name")) == ["alder", "Birch", "Cedar"]
  })
}

test "a school's name can't be mistaken for another stop's" with scenarios, test_tabs {
  play(() => {
    admin = signed_in("admin")
    _ = admin.send(Server.schools.add("Alder"))
    tab = admin.open_tab("/schools")
    tab.type("New school", "ALDER ")
    tab.click("Add school")
    expect tab.is_visible("There's already a school with that name.")
    expect admin.send(Server.schools.add("home")) fails e and e.message.contains("traveler's home")
    expect admin.send(Server.schools.current()).schools.size == 1
  })
}

test "a traveler can read the schools, but can't add one" with scenarios, test_tabs {
  play(() => {
    _ = signed_in("admin").send(Server.schools.add("Alder"))
    ann = joined("ann")
    tab = ann.open_tab("/schools")
    expect tab.is_visible("Alder") and not tab.is_visible("Add school")
    expect ann.send(Server.schools.add("Birch")) fails e and e.kind is :forbidden
  })
}
