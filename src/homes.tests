import test_tabs { css }
import server/scenarios { checkpoint }
import ./account { joined, signed_in }
import ./district { new_district, with_distance }
import ./main { play }

test "a traveler enters their base and distances, and sees their commute"
    with scenarios, test_tabs {
  play(() => {
    _ = new_district()
    tab = joined("ann").open_tab("/home")
    tab.click("Save distances")
    expect tab.is_visible("Choose your base school.")
    tab.type("Base school", "Birch")
    tab.type("Miles to Alder", "6")
    tab.click("Save distances")
    expect tab.is_visible("Enter the miles to your base school too.")
    tab.type("Miles to Birch", "2.7")
    tab.click("Save distances")
    tab.reload()
    expect tab.is_visible("Your commute is 5.4 miles there and back.")
    expect ["Alder", "Birch", "Cedar"].map(name => tab.value("Miles to {name}"))
      == ["6.0", "2.7", ""]
  })
}

test "everyone else, even an admin, gets only their own list" with scenarios {
  play(() => {
    district = new_district()
    _ = district.traveler("ann")
    for other in [joined("bo"), copy district.clerk, signed_in("admin")] {
      home = other.send(Server.homes.mine())[0].home
      expect home.base is none and home.distances.all(line => line.miles is none)
    }
  })
}

test "a traveler is told that ordinary days can place their home on a map"
    with scenarios, test_tabs {
  play(() => {
    tab = new_district().traveler("ann").open_tab("/home")
    expect tab.has_text(
      css(".privacy-note"),
      "With a map, a few ordinary days can be enough to find about where you live.",
    )
  })
}

test "a distance from home reaches no log, and isn't kept on the device" with scenarios, test_tabs {
  play(() => {
    (tab, since) = (new_district().traveler("ann").open_tab("/home"), checkpoint())
    tab.type("Miles to Dogwood", "873.6")
    tab.reload()
    expect tab.value("Miles to Dogwood") == ""
    tab.type("Miles to Dogwood", "873.6")
    tab.click("Save distances")
    expect tab.is_visible("Distances saved") and since.places_reached("873.6").is_empty()
  })
}

test "a traveler is asked before leaving distances unsaved, and not once they're saved"
    with scenarios, test_tabs {
  play(() => {
    tab = new_district().traveler("ann").open_tab("/home")
    tab.type("Miles to Dogwood", "8.8")
    tab.click("My claims")
    expect tab.address() == "/home"
    for label in ["Save distances", "My claims"] { tab.click(label) }
    expect tab.address() == "/my-claims"
    expect tab.browser_messages() == ["Leave without saving your distances?"]
  })
}

test "a distance to a school that doesn't exist is refused" with scenarios {
  play(() => {
    ann = new_district().traveler("ann")
    saved = ann.send(Server.homes.mine())[0].home
    var typed = copy saved
    typed.distances.push(chart.DistanceTo { school_id: "nowhere", miles: 1.0 })
    expect ann.send(Server.homes.save(none, Edit.of(saved, typed))) fails e and e.kind is :not_found
  })
}
