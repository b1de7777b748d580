import test_tabs { css }
import server/scenarios { checkpoint }
import ./district { begin_list, invited, new_district, signed_in }
import ./main { play }

test "a traveler enters their base and distances, and sees their commute"
    with scenarios, test_tabs {
  play(() => {
    _ = new_district()
    tab = invited("ann").open_tab("/home")
    tab.click("Save distances")
    expect tab.is_visible("Choose your base school.")
    tab.type("Base school", "Birch")
    tab.type("Miles to Alder", "6")
    tab.click("Save distances")
    expect tab.is_visible("Enter the miles to your base school too.")
    tab.type("Miles to Birch", "2.7")
    tab.click("Save distances")
    tab.reload()
    expect tab.is_visible("Your commute is 5.4 miles there and back.")
    expect ["Alder", "Birch", "Cedar"].map(name => tab.value("Miles to {name}"))
      == ["6.0", "2.7", ""]
  })
}

test "everyone else, even an admin, gets only their own list" with scenarios {
  play(() => {
    district = new_district()
    district.move_house(district.traveler("ann"), "2027-02-15")
    for other in [invited("bo"), copy district.clerk, signed_in("admin")] {
      [HomeList { period, home }] = other.send(Server.homes.mine()) else panic("they have one list")
      expect period.is_every_day()
      expect home.base is none and home.distances.all(line => line.miles is none)
    }
  })
}

test "a traveler is told that ordinary days can place their home on a map"
    with scenarios, test_tabs {
  play(() => {
    tab = new_district().traveler("ann").open_tab("/home")
    expect tab.has_text(
      css(".privacy-note"),
      "With a map, a few ordinary days can be enough to find about where you live.",
    )
  })
}

test "a distance from home reaches no log, and isn't kept on the device" with scenarios, test_tabs {
  play(() => {
    (tab, since) = (new_district().traveler("ann").open_tab("/home"), checkpoint())
    tab.type("Miles to Dogwood", "873.6")
    tab.reload()
    expect tab.value("Miles to Dogwood") == ""
    tab.type("Miles to Dogwood", "873.6")
    tab.click("Save distances")
    expect tab.is_visible("Distances saved") and since.places_reached("873.6").is_empty()
  })
}

test "a dated list's distances and date reach no log or address" with scenarios, test_tabs {
  play(() => {
    (tab, since) = (new_district().traveler("ann").open_tab("/home"), checkpoint())
    begin_list(tab, "I moved house", "2019-07-23")
    tab.type("Miles to Alder", "873.6")
    expect tab.address() == "/home/new"
    for label in ["Add list", "Change date of your list from Jul 23, 2019"] { tab.click(label) }
    tab.type("Starting on", "2019-07-24")
    for label in ["Save date", "Correct your list from Jul 24, 2019"] { tab.click(label) }
    tab.type("Miles to Birch", "873.6")
    expect tab.address() == "/home"
    for label in ["Save distances", "Remove your list from Jul 24, 2019", "Remove"] {
      tab.click(label)
    }

    expect tab.is_visible("Covers every day, past and future.")
    expect since.places_reached("873.6").is_empty() and since.places_reached("2019-07").is_empty()
  })
}

type ListForm = new_date | new_distances | redating | correcting

// After a reload, typing that was kept is either put back in its field or quoted.
test "nothing that's typed about a dated list is kept on the device" with scenarios, test_tabs {
  form = each(ListForm.all)
  play(() => {
    district = new_district()
    ann = district.traveler("ann")
    district.move_house(ann, "2027-02-15")
    tab = ann.open_tab("/home")
    match form {
      :new_date => tab.click("Add a list for a move or a new base")
      :new_distances => begin_list(tab, "I moved house", "2027-02-22")
      :redating => tab.click("Change date of your list from Feb 15, 2027")
      :correcting => tab.click("Correct your list from Feb 15, 2027")
    }

    (field, typed) = if form is :new_date | :redating {
      ("Starting on", "2019-07-23")
    } else {
      ("Miles to Alder", "873.6")
    }

    tab.type(field, typed)
    tab.reload()
    expect not tab.screen().contains(typed) and not tab.screen().contains("You had typed")
    if form == :redating { tab.click("Change date of your list from Feb 15, 2027") }
    if form is :new_date | :redating { expect tab.value(field) != typed }
  })
}

test "a traveler is asked before leaving distances unsaved, and not once they're saved"
    with scenarios, test_tabs {
  play(() => {
    tab = new_district().traveler("ann").open_tab("/home")
    tab.type("Miles to Dogwood", "8.8")
    tab.click("My claims")
    expect tab.address() == "/home"
    for label in ["Save distances", "My claims"] { tab.click(label) }
    expect tab.address() == "/my-claims"
    expect tab.browser_messages() == ["Leave without saving your distances?"]
  })
}

test "a distance to a school that doesn't exist is refused" with scenarios {
  play(() => {
    ann = new_district().traveler("ann")
    saved = ann.send(Server.homes.mine())[0].home
    var typed = copy saved
    typed.distances.push(chart.DistanceTo { school_id: "nowhere", miles: 1.0 })
    expect ann.send(Server.homes.save(none, Edit.of(saved, typed))) fails e and e.kind is :not_found
  })
}
