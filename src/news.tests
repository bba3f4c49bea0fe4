import test_tabs { css }
import server/scenarios { wait }
import ../share/plan { Plan }
import ./account { signed_in }
import ./board
import ./cars
import ./fixtures { sample_plan, seats, today_at, waiting_at }
import ./main { play }
import ./scenes { Scene, dana_is_stranded, driver_of, planned_trip }
import ./screens { newest }
import ./trips

with scenarios, test_tabs

test "the log tells the day's story, newest first, with what followed from each change" {
  play(() => {
    Scene { admin, trip, dana, sam } = dana_is_stranded()
    sam.accept(2)
    dana.client.send(sam.confirming(1))
    sam.accept(1)
    dana.resume(seats(2))
    admin.send(sam.checking_in(4))
    sam.client.send(Server.cars.undo_check_in(trip, sam.seen()))
    sam.client.send(Server.cars.remove(trip, sam.seen()))

    tab = dana.open_board()
    expect tab.count(css(".events li")) == 6
    tab.click("Show earlier")
    expect tab.texts(css(".events p")) == [
      "sam left the convoy.",
      "sam took back a check-in at Brunton Park.",
      "sam reached the ground. Entered by Admin.",
      "sam is no longer picking up dana's group. Entered by dana.",
      "dana is moving again.",
      "sam will pick up 1 of dana's group. Ring 07700 900123.",
      "sam has 1 of dana's group aboard. Ring 07700 900123. Entered by dana.",
      "sam will pick up 2 of dana's group. Ring 07700 900123.",
      "dana broke down at Charnock Richard, with 4 waiting. Ring 07700 900123.",
      "sam checked in at Keele.",
      "sam joined the convoy.",
      "dana joined the convoy.",
    ]
  })
}

test "the board shows the log's last six lines, and then its last hundred" {
  play(() => {
    (admin, trip) = planned_trip()
    eve = driver_of(admin, trip, "Eve", seats(3))
    for _ in 0..50 {
      eve.check_in(1)
      eve.client.send(Server.cars.undo_check_in(trip, eve.seen()))
    }

    tab = eve.open_board()
    expect tab.count(css(".events li")) == 6
    tab.click("Show earlier")
    expect tab.count(css(".events li")) == 100 and not tab.is_visible("Show earlier")
    lines = newest(tab, 100)
    expect lines[0] == "Eve took back a check-in at Keele."
      and lines[99] == "Eve checked in at Keele."
    expect not lines.has("Eve joined the convoy.")
  })
}

test "a move that leaves a promised car ahead is logged with the pickup that it ends" {
  play(() => {
    Scene { trip, dana, sam, .. } = dana_is_stranded()
    sam.accept(2)
    _ = dana.client.send(dana.updating(waiting_at(0, 3, is_on_road: true), ruled_out: [sam.id]))
    expect sam.client.send(Server.board.latest(trip))[..2].map(event => event.text) == [
      "sam is no longer picking up dana's group.",
      "dana now has 3 waiting between Club car park and Keele.",
    ]
  })
}

test "a line of the log that isn't from the day of the game shows its date" {
  play(() => {
    admin = signed_in("admin")
    plan = Plan {
      ..sample_plan(),
      departure: today_at("09:30") + 24h,
      kickoff: today_at("13:00") + 24h,
    }

    trip = admin.send(Server.trips.create(plan))
    sam = driver_of(admin, trip, "sam", seats(3))
    wait(24h + 10m)
    sam.check_in(0)
    expect sam.open_board().texts(css(".events li"))
      == ["sam checked in at Club car park. 9:10 AM", "sam joined the convoy. Mar 1, 9:00 AM"]
  })
}
