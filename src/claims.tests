import server/scenarios
import ./district { in_month, log_day, new_district, on, send_month }
import ./main { play }
import ./days

test "a sent month keeps its figures, and follows the distances again once it's taken back"
    with scenarios {
  play(() => {
    district = new_district()
    (ann, february) = (district.traveler("ann"), in_month("2027-02"))
    district.log_february(ann)
    send_month(ann, "2027-02")
    sent = ann.send(Server.months.one(february))
    expect sent.status == :sent and sent.statement?.miles() == 20.8

    district.set_distance(district.birch, district.cedar, 6.2)
    expect ann.send(Server.months.one(february)) == sent
    ann.send(Server.claims.take_back(february))
    expect ann.send(Server.months.one(february)).statement?.miles() == 21.8
  })
}

test "a sent month's days can't be added to, changed or deleted, and it isn't sent twice"
    with scenarios {
  play(() => {
    district = new_district()
    ann = district.traveler("ann")
    district.log_february(ann)
    send_month(ann, "2027-02")
    why = "February 2027 is with the clerk. Take it back if you need to change it."
    for date in ["2027-02-01", "2027-02-02", "2027-02-28"] {
      expect log_day(ann, date, [district.cedar]) fails e and e.message == why
    }

    saved = ann.send(Server.days.to_edit(on("2027-02-10"))).saved
    expect ann.send(Server.days.delete(Seen.of(saved))) fails e and e.message == why
    expect send_month(ann, "2027-02") fails e and e.message == why
    for date in ["2027-01-31", "2027-03-01"] { log_day(ann, date, [district.cedar]) }
  })
}

test "a month isn't sent with figures that its traveler hasn't seen" with scenarios {
  play(() => {
    district = new_district()
    (ann, february) = (district.traveler("ann"), in_month("2027-02"))
    district.log_february(ann)
    seen = ann.send(Server.months.one(february)).statement else panic("it's complete")
    var padded = copy seen
    padded.days[0].payable = 500.0
    expect ann.send(Server.claims.send(Seen.of(padded))) fails e and e.message.contains("changed")

    district.set_distance(district.birch, district.cedar, 1.0)
    expect ann.send(Server.claims.send(Seen.of(seen))) fails e and e.message.contains("changed")
    district.set_distance(district.birch, district.cedar, none)
    expect ann.send(Server.claims.send(Seen.of(seen))) fails e and e.message.contains("is missing")
    expect district.traveler("bo").send(Server.claims.send(Seen.of(seen))) fails e
      and e.message.contains("no days")
    expect ann.send(Server.months.one(february)).status is none
  })
}
