import calls { Edit, Seen }
import server/access_test { Customer }
import server/scenarios { Call, TestClient, anonymous }
import server/two_worlds
import ../share/home_form { HomeForm, HomeList, Period }
import ../share/mileage { Stop }
import ../share/miles { Distance, Miles }
import ../share/trip { Trip }
import ./claims
import ./days
import ./district {
  District, all_ready, as_reviewed, find_district, first_waiting, in_month, invited, log_day,
  new_district, on, person, return_first_waiting, send_month, signed_in, ticking, with_distance,
}
import ./homes
import ./main { play }
import ./months
import ./pay_runs
import ./review
import ./people
import ./repeats

// This fails if a user can see or change what's another's, or use what's only for staff. It finds
// each export by itself. What the app means to share is listed here.
test "each route keeps users apart" with scenarios {
  set_time_limit(5m)
  access_test.run(play_in_district, set_up_users, [
    :shared("/_calls/account/join"),
    :shared("/_calls/reset/*"),
    :shared("/_calls/schools/current"),
  ])
}

// The test above lets a `:shared` route send anything. This one plays a scene twice, changing only
// a secret, and fails if any route then sends an outsider something different.
test "only staff can tell what a member's email address is" with scenarios {
  set_time_limit(5m)
  two_worlds.run(play, worlds => {
    (admin, bo) = (signed_in("admin"), invited("bo"))
    _ = worlds.secretly_either(
      owner: admin,
      outsiders: [bo, anonymous()],
      () => admin.post_call(Server.people.invite("Ann", "ann@example.com", :traveler)),
      () => admin.post_call(Server.people.invite("Ann", "amy@example.com", :traveler)),
    )
  })
}

// Ann has sent a claim, and then moves house in one world.
test "nobody else can tell when a traveler's distances from home change" with scenarios {
  set_time_limit(5m)
  two_worlds.run(play, worlds => {
    district = new_district()
    (ann, bo) = (district.claimant("ann"), district.claimant("bo"))
    log_day(ann, "2027-03-01", [district.cedar])
    moving = move_away(ann, 7.7)
    _ = worlds.secretly(
      owner: ann,
      outsiders: [copy district.clerk, signed_in("admin"), bo, anonymous()],
      () => moving.send(),
    )
    read_claims(district.clerk)
    withdraw_an_invitation(district.clerk)
  })
}

// Ann lives 7.7 miles farther from every school in one world, and sends the same days in both.
test "a claim doesn't tell the clerk how far away its traveler lives" with scenarios {
  set_time_limit(5m)
  two_worlds.run(play, worlds => {
    district = new_district()
    (ann, bo) = (district.traveler("ann"), district.claimant("bo"))
    district.log_february(ann)
    (near, far) = (move_away(ann, 0.0), move_away(ann, 7.7))
    _ = worlds.secretly_either(
      owner: ann,
      outsiders: [copy district.clerk, signed_in("admin"), bo],
      () => near.send(),
      () => far.send(),
    )
    send_month(ann, "2027-02")
    _ = district.clerk.send(
      Server.review.one(first_waiting(district.clerk).value.traveler_id, in_month("2027-02"), 1)
    )
    _ = district.clerk.get("/payroll/2027-02")
    withdraw_an_invitation(district.clerk)
  })
}

// Ann has sent a claim, and then adds a list in one world. Each outsider tries to reach it by its
// date, with just what her own screen would send.
test "nobody else can tell that a traveler has another list, or change it" with scenarios {
  set_time_limit(5m)
  two_worlds.run(play, worlds => {
    district = new_district()
    (ann, bo, start) = (district.claimant("ann"), district.claimant("bo"), on("2027-02-10"))
    home = farther(ann, 7.7)
    outsiders: List<TestClient> = [copy district.clerk, signed_in("admin"), bo]
    _ = worlds.secretly(
      owner: ann,
      outsiders: outsiders,
      () => ann.post_call(Server.homes.add(start, home)),
    )

    seen = Seen.of(HomeList { period: Period { start, next_start: none }, home })
    for other in outsiders {
      expect other.send(Server.homes.in_force(start)).period.is_every_day()
      expect other.send(Server.homes.save(start, Edit.of(home, home))) fails e
        and e.kind is :not_found
      for call in [Server.homes.redate(seen, on("2027-02-11")), Server.homes.remove(seen)] {
        expect other.send(call) fails e and e.kind is :not_found
      }

      other.send(Server.homes.add(start, home))
    }

    read_claims(district.clerk)
    withdraw_an_invitation(district.clerk)
  })
}

// In one world, Ann moves 7.7 miles farther from every school in the middle of the month.
test "a claim doesn't tell the clerk that its traveler moved" with scenarios {
  set_time_limit(5m)
  two_worlds.run(play, worlds => {
    district = new_district()
    ann = district.traveler("ann")
    district.log_february(ann)
    moving = ann.new_call(Server.homes.add(on("2027-02-10"), farther(ann, 7.7)))
    _ = worlds.secretly(
      owner: ann,
      outsiders: [copy district.clerk, signed_in("admin")],
      () => moving.send(),
    )
    district.send_and_accept(ann, "2027-02")
    expect district.clerk.get("/payroll/2027-02").contains("20.8")
    read_claims(district.clerk)
    withdraw_an_invitation(district.clerk)
  })
}

// These days' payable miles can give away a distance, so the worlds are ones in which they pay the
// same: Ann's commute is 2.0 miles longer in one, and so is her way to Cedar. January is accepted,
// and February is waiting.
test "a day that may reveal home tells the clerk no more than its payable miles" with scenarios {
  set_time_limit(5m)
  two_worlds.run(play, worlds => {
    district = new_district()
    (clerk, ann) = (copy district.clerk, district.traveler("ann"))
    (alder, birch, cedar) =
      (Stop.school(district.alder), Stop.school(district.birch), Stop.school(district.cedar))
    trips = [
      Trip { from_home: false, stops: [birch, cedar] },
      Trip { stops: [cedar, alder], to_home: false },
      Trip { from_home: false, stops: [alder, birch], to_home: false },
      Trip { stops: [alder, :home, birch], note: "Lunch at home" },
    ]

    for month in ["2027-01", "2027-02"] {
      for i, trip in trips {
        _ = ann.send(Server.days.save(on("{month}-1{i}"), Edit.of(Trip {}, trip)))
      }
    }

    saved = ann.send(Server.homes.mine())[0].home
    moved = with_distance(with_distance(saved.distances, district.alder, 7.0), district.cedar, 12.1)
    near = ann.new_call(Server.homes.save(none, Edit.of(saved, saved)))
    far = ann.new_call(Server.homes.save(none, Edit.of(saved, HomeForm {
      ..saved,
      distances: moved,
    })))

    _ = worlds.secretly_either(
      owner: ann,
      outsiders: [copy clerk, signed_in("admin")],
      () => near.send(),
      () => far.send(),
    )
    district.send_and_accept(ann, "2027-01")
    send_month(ann, "2027-02")
    expect first_waiting(clerk).value.statement.days.map(day => day.payable) == [3.3, 5.6, 0.0, 5.0]
    expect clerk.get("/payroll/2027-01").contains("13.9")
    read_claims(clerk)
  })
}

// In one world, Ann's claim has another day. She takes it back before the clerk looks.
test "nobody else can tell what's in a month that's unsent or taken back" with scenarios {
  set_time_limit(5m)
  two_worlds.run(play, worlds => {
    district = new_district()
    (ann, bo) = (district.traveler("ann"), district.claimant("bo"))
    district.log_february(ann)
    trip = Trip { stops: [:school(district.cedar), :school(district.alder)], note: "Extra visit" }
    _ = worlds.secretly(
      owner: ann,
      outsiders: [copy district.clerk, bo],
      () => ann.post_call(Server.days.save(on("2027-02-11"), Edit.of(Trip {}, trip))),
    )
    send_month(ann, "2027-02")
    ann.send(Server.claims.take_back(in_month("2027-02"), 1))
    _ = bo.send(Server.days.to_edit(on("2027-02-11")))
    _ = bo.send(Server.months.one(in_month("2027-02")))
    read_claims(district.clerk)
    withdraw_an_invitation(district.clerk)
  })
}

// Ann's February is accepted, and she then lives 7.7 miles farther from every school in one world.
test "a late claim and its pay run don't tell how far away its traveler lives" with scenarios {
  set_time_limit(5m)
  two_worlds.run(play, worlds => {
    district = new_district()
    (clerk, ann) = (copy district.clerk, district.accepted_ann())
    district.log_late_day(ann)
    moving = move_away(ann, 7.7)
    _ = worlds.secretly(owner: ann, outsiders: [copy clerk], () => moving.send())
    send_month(ann, "2027-02")
    return_first_waiting(clerk, "Check the 3rd.")
    district.send_and_accept(ann, "2027-02")
    expect clerk.send(Server.pay_runs.make(all_ready(clerk))) == 1
    expect clerk.get("/payroll/runs/1").contains("4.21")
    read_claims(clerk)
    withdraw_an_invitation(clerk)
  })
}

// Ann's February is accepted. In one world she then logs a late day, which she doesn't send.
test "nobody else can tell that a traveler has a late claim until it's sent" with scenarios {
  set_time_limit(5m)
  two_worlds.run(play, worlds => {
    district = new_district()
    (clerk, ann, bo) = (copy district.clerk, district.accepted_ann(), district.claimant("bo"))
    trip = Trip { stops: [:school(district.cedar), :school(district.alder)], note: "Extra visit" }
    _ = worlds.secretly(
      owner: ann,
      outsiders: [copy clerk, bo],
      () => ann.post_call(Server.days.save(on("2027-02-11"), Edit.of(Trip {}, trip))),
    )
    read_claims(clerk)
    _ = bo.send(Server.months.one(in_month("2027-02")))
    withdraw_an_invitation(clerk)
  })
}

// The run has Ann's claim in both worlds, but Bo's in only one, and a different clerk makes it.
test "a traveler can tell nothing of a pay run but when their own claim went" with scenarios {
  set_time_limit(5m)
  two_worlds.run(play, worlds => {
    district = new_district()
    (ann, _, admin) = (district.accepted_ann(), district.accepted_bo(), signed_in("admin"))
    both = all_ready(admin)
    _ = worlds.secretly_either(
      owner: admin,
      outsiders: [copy ann],
      () => admin.post_call(Server.pay_runs.make(both)),
      () => district.clerk.post_call(Server.pay_runs.make(both[..1])),
    )
    expect ann.send(Server.months.one(in_month("2027-02"))).accepted[0].payroll_date
      == on("2027-03-01")
  })
}

// In one world, Ann repeats a day. Each outsider then repeats one of theirs, on the same dates.
test "nobody else can tell that a traveler has repeated a day, or replace what that saved"
    with scenarios {
  set_time_limit(5m)
  two_worlds.run(play, worlds => {
    district = new_district()
    (clerk, ann, bo) = (copy district.clerk, district.traveler("ann"), district.traveler("bo"))
    log_day(ann, "2027-02-03", [district.birch, district.cedar])
    (anns, last) = (ticking(ann, "2027-02-03", ["2027-02-10"]), on("2027-02-28"))
    _ = worlds.secretly(
      owner: ann,
      outsiders: [copy clerk, copy bo],
      () => ann.post_call(Server.repeats.save(anns, last)),
    )

    was = ann.send(Server.repeats.offer(on("2027-02-03")))
    for other in [clerk, bo] {
      expect other.send(Server.repeats.save(anns, last)) fails _
      log_day(other, "2027-02-03", [district.cedar])
      _ = other.send(Server.repeats.save(ticking(other, "2027-02-03", ["2027-02-10"]), last))
    }

    expect ann.send(Server.repeats.offer(on("2027-02-03"))) == was
    read_claims(clerk)
    withdraw_an_invitation(clerk)
  })
}

// There are too many ways to fill in this route's arguments for two_worlds to try them all.
fn read_claims(clerk: TestClient) {
  for listed in clerk.send(Server.people.list()) {
    for month in ["2027-01", "2027-02", "2027-03"] {
      for number in 1..=2 {
        _ = clerk.post_call(Server.review.one(listed.id, in_month(month), number))
      }
    }
  }
}

// two_worlds can't always make up arguments for this route by itself.
fn withdraw_an_invitation(clerk: TestClient) {
  clerk.send(Server.people.invite("Di", "di@example.com", :traveler))
  clerk.send(Server.people.withdraw(person(clerk, "di").id))
}

// Their first list, with `extra` added to each distance.
fn farther(traveler: TestClient, extra: Miles) -> HomeForm {
  var moved = copy traveler.send(Server.homes.mine())[0].home
  for edit line in moved.distances {
    if line.miles is some(miles) { line.miles = Distance.of(miles + extra) }
  }

  moved
}

// The call that saves that as their first list.
fn move_away(traveler: TestClient, extra: Miles) -> Call {
  saved = traveler.send(Server.homes.mine())[0].home
  traveler.new_call(Server.homes.save(none, Edit.of(saved, farther(traveler, extra))))
}

// List what a lower role may use after `except`, so that a route that's added later is refused too.
const only_for_admins = """
  /_calls/people/* except /_calls/people/list /_calls/people/invite /_calls/people/withdraw
  /_calls/people/set_disabled /_calls/people/rename
  """

const only_for_clerks: List<Text> = [
  "/_calls/people/*", "/_calls/pay_runs/*", "/_calls/payroll/*", "/payroll/*", "/_calls/review/*",
  "/_calls/rates/*",
  "/_calls/schools/add", "/_calls/schools/one", "/_calls/schools/needed",
  "/_calls/schools/update", "/_calls/schools/set_distances",
]

// This is called for each of two users, on one server. If the test can't make an export work, it
// prints a line to add here, and a release waits for that.
fn set_up_users(name: Str) -> Customer {
  (user, signed_out, admin) = (invited(name), invited("old-{name}"), signed_in("admin"))
  expect signed_out.post("/_calls/sign_out", "").status() == 204
  (clerk, leaver) = (invited("clerk-{name}", :clerk), invited("left-{name}", :clerk))
  leaver_id = person(admin, "left-{name}").id
  claim_three_months(user, name, find_district(admin))
  Customer {
    people: [user],
    staff: [copy admin, copy clerk],  // They may see every user's claims.
    staff_only: only_for_clerks,
    refused: [(signed_out, "/_calls/account/my_name"), (clerk, only_for_admins)],
    leavers: [(leaver, admin.new_call(Server.people.set_disabled(leaver_id, true)))],
  }
}

fn play_in_district(scene: fn()) {
  play(() => {
    district = new_district()
    _ = district.accepted_bo()
    _ = district.clerk.send(Server.pay_runs.make(all_ready(district.clerk)))
    scene()
  })
}

// Leaves a dated list, December accepted, January sent, and February taken back with a day
// repeated.
fn claim_three_months(traveler: TestClient, name: Str, district: District) {
  district.move_in(traveler)
  for start in ["2027-01-01", "2027-02-01"] { district.move_house(traveler, start) }
  traveler.send(
    Server.homes.redate(Seen.of(traveler.send(Server.homes.mine())[2]), on("2027-02-02"))
  )
  traveler.send(Server.homes.remove(Seen.of(traveler.send(Server.homes.mine())[2])))
  moved = traveler.send(Server.homes.mine())[1].home
  _ = traveler.send(Server.homes.save(on("2027-01-01"), Edit.of(moved, farther(traveler, 1.0))))
  for month in ["2026-12", "2027-01", "2027-02"] {
    log_day(traveler, "{month}-12", [district.birch, district.cedar], note: "{name}'s visit")
    send_month(traveler, month)
  }

  traveler.send(Server.claims.take_back(in_month("2027-02"), 1))
  weekly = ticking(traveler, "2027-02-12", ["2027-02-19"])
  _ = traveler.send(Server.repeats.save(weekly, on("2027-02-28")))
  december = district.clerk.send(Server.review.inbox()).waiting
      .first_where(it => it.month == in_month("2026-12"))
    else panic("it has just been sent")
  district.clerk.send(Server.review.accept(as_reviewed(district.clerk, december)))
}
