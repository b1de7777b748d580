// What days pay when a traveler has several lists of distances from home.
import server/scenarios { TestClient }
import ../share/miles { Payable }
import ./district { in_month, log_day, new_district, seen_by, send_month }
import ./main { play }
import ./months
import ./review

fn miles_in(traveler: TestClient, month: Str) -> Payable? {
  traveler.send(Server.months.one(in_month(month))).statement?.miles()
}

test "a returned month pays the same after a later move" with scenarios {
  play(() => {
    district = new_district()
    ann = district.traveler("ann")
    log_day(ann, "2027-01-20", [district.birch, district.cedar])
    send_month(ann, "2027-01")
    district.clerk.send(Server.review.send_back(seen_by(district.clerk), "Add a note."))
    district.move_house(ann, "2027-02-15")
    expect miles_in(ann, "2027-01") == 5.8
  })
}
