import server/scenarios { kill, start }
import ./district { log_day, new_district, on }
import ./main { play }

test "a day is saved, replaced and deleted, and outlasts a restart" with scenarios {
  play(() => {
    district = new_district()
    (ann, date) = (district.traveler("ann"), on("2027-02-10"))
    log_day(ann, "2027-02-10", [district.birch, district.cedar])
    log_day(ann, "2027-02-10", [district.cedar])
    kill()
    start([])
    saved = ann.send(Server.days.to_edit(date)).saved
    expect saved.trip.route() == [:home, :school(district.cedar), :home]
    ann.send(Server.days.delete(Seen.of(saved)))
    expect ann.send(Server.days.to_edit(date)).saved.trip == Trip {}
  })
}

test "a screen that's out of date can't replace or delete a newer route" with scenarios {
  play(() => {
    district = new_district()
    (ann, date) = (district.traveler("ann"), on("2027-02-10"))
    log_day(ann, "2027-02-10", [district.birch])
    stale = ann.send(Server.days.to_edit(date)).saved
    log_day(ann, "2027-02-10", [district.cedar])
    change = Edit.of(stale.trip, Trip { stops: [:school(district.alder)] })
    expect ann.send(Server.days.save(date, change)) fails e and e.message.contains("changed")
    expect ann.send(Server.days.delete(Seen.of(stale))) fails e and e.message.contains("changed")
  })
}

test "a day needs a real route" with scenarios {
  play(() => {
    district = new_district()
    ann = district.traveler("ann")
    expect log_day(ann, "2027-02-10", []) fails e and e.message == "Tick at least one school."
    expect log_day(ann, "2027-02-10", ["nowhere"]) fails e and e.kind is :not_found
    expect log_day(ann, "2027-02-10", [district.alder, district.alder]) fails e
      and e.message.contains("twice in a row")
  })
}

test "a day can't be logged before it has come, in the district's time zone" with scenarios {
  play(() => {
    district = new_district()
    ann = district.traveler("ann")
    log_day(ann, "2027-03-01", [district.birch])
    expect log_day(ann, "2027-03-02", [district.birch]) fails e
      and e.message == "That day hasn't come yet."

    // It's 09:00 on March 1 in UTC, so it's still February in Hawaii.
    kill()
    start(["TZ=HST10"])
    expect ann.send(Server.days.today()) == on("2027-02-28")
    expect log_day(ann, "2027-03-01", [district.cedar]) fails e and e.kind is :forbidden
  })
}
