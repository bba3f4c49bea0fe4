import calls { ExportCall }
import server/scenarios { anonymous, kill, start, wait }
import ./account { joined }
import ./fixtures { seats }
import ./main { play }
import ./scenes { Driver, driver_of, planned_trip }
import ./travelers

with scenarios

// Every call that acts for this car.
fn Driver.calls_for_car(self) -> List<ExportCall<()>> {
  [
    @checking_in(2),
    Server.cars.update_load(@trip, @seen(), seats(0)),
    Server.cars.undo_check_in(@trip, @seen()),
    Server.cars.remove(@trip, @seen()),
  ]
}

test "an organizer can act for a car, and another driver or a stranger can't" {
  play(() => {
    (admin, trip) = planned_trip()
    (sam, raj) = (driver_of(admin, trip, "sam", seats(3)), driver_of(admin, trip, "raj", seats(2)))
    sam.check_in(1)
    mal = joined("mal")
    for call in sam.calls_for_car() {
      expect raj.client.send(call) fails e and e.kind is :forbidden
      expect mal.send(call) fails e and e.kind is :not_found
      expect anonymous().send(call) fails e and e.kind is :signed_out
    }

    renaming = sam.describing(Details { description: "Van" })
    expect raj.client.send(renaming) fails e and e.kind is :forbidden
    expect raj.board().cars.map(car => (car.name, car.may_act)) == [("sam", false), ("raj", true)]

    admin.send(sam.checking_in(2))
    expect sam.car().standing.position == 2
  })
}

test "a check-in or an undo from a screen that's out of date is refused" {
  play(() => {
    (admin, trip) = planned_trip()
    sam = driver_of(admin, trip, "sam", seats(3))
    sam.check_in(0)
    stale_calls = sam.calls_for_car()
    admin.send(sam.checking_in(1))
    for call in stale_calls {
      expect sam.client.send(call) fails e and e.message.contains("have just changed")
    }

    expect sam.client.send(Server.cars.check_in(trip, sam.seen(), 99, seats(3))) fails e
      and e.message == "That stop is no longer on the route."
  })
}

test "a check-in survives a restart, and is made once if it's sent again" {
  play(() => {
    (admin, trip) = planned_trip()
    sam = driver_of(admin, trip, "sam", seats(3))
    (same_key, call) = (sam.client.with_header("idempotency-key", "k1"), sam.checking_in(1))
    same_key.send(call)
    kill()
    start([])
    same_key.send(call)
    expect sam.car().check_ins.map(check_in => Int(check_in.position)) == [1]
  })
}

test "a board stays open after kickoff, until the trip is over" {
  play(() => {
    (admin, trip) = planned_trip()
    sam = driver_of(admin, trip, "sam", seats(3))
    wait(15h + 55m)
    sam.check_in(1)
    wait(5m)
    for call in sam.calls_for_car() {
      expect sam.client.send(call) fails e and e.message.contains("This trip is over")
    }

    expect not sam.car().may_act
  })
}

test "someone who leaves a trip takes their car with them" {
  play(() => {
    (admin, trip) = planned_trip()
    (sam, raj) = (driver_of(admin, trip, "sam", seats(3)), driver_of(admin, trip, "raj", seats(2)))
    sam.client.send(Server.travelers.leave(trip))
    expect raj.board().cars.map(car => car.name) == ["raj"]
  })
}
