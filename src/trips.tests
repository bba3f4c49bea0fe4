import test_tabs { BrowserTab, css }
import server/scenarios { TestClient, anonymous, wait }
import ../share/breakdown { Report }
import ../share/plan { Stop }
import ./account { joined, signed_in }
import ./cars
import ./fixtures { sample_plan, seats, today_at, waiting_at, waiting_past }
import ./main { play }
import ./scenes { Driver, Scene, dana_is_stranded, driver_of, planned_trip, replanning, traveler }

with scenarios

test "only an organizer plans a trip, and not for a kickoff that has passed" {
  play(() => {
    creating = Server.trips.create(sample_plan())
    expect anonymous().send(creating) fails e and e.kind is :signed_out
    expect joined("sam").send(creating) fails e and e.kind is :forbidden

    late = Plan { ..sample_plan(), departure: today_at("06:00"), kickoff: today_at("08:59") }
    expect signed_in("admin").send(Server.trips.create(late)) fails e
      and e.message == "That kickoff has already passed."
  })
}

test "trips are listed by kickoff, and move to the past 12 hours after it" with test_tabs {
  play(() => {
    admin = signed_in("admin")
    tab = admin.open_tab("/")
    expect tab.has_text(css(".empty"), "No trips are planned")

    later = Plan { ..sample_plan(), opponent: "Barrow", kickoff: today_at("19:45") }
    for plan in [later, sample_plan()] { _ = admin.send(Server.trips.create(plan)) }
    tab.reload()
    expect tab.texts(css(".coming h3")) == ["Carlisle United", "Barrow"]
    expect tab.texts(css(".coming .route"))[0] == "Club car park to Brunton Park"

    wait(16h + 1m)
    tab.reload()
    expect tab.texts(css(".coming h3")) == ["Barrow"]
    expect tab.texts(css(".past h3")) == ["Carlisle United"]
  })
}

// Fills in the form for a new trip, with two of its stops the wrong way round.
fn fill_in_plan(tab: BrowserTab) {
  tab.click("Plan a trip")
  tab.type("Opponent", "Barrow")
  tab.type("Convoy sets off", "2027-03-06T09:00")
  tab.type("Kickoff", "2027-03-06T15:00")
  tab.type("Meeting point", "The Crown")
  tab.type("The ground", "Holker Street")
  tab.type("Minutes to The ground", "50")
  tab.type("Stop 1", "Forton")
  tab.click("Add a stop")
  tab.type("Stop 2", "Keele")
  tab.type("Minutes to Stop 2", "25")
}

test "an organizer lists the stops, and puts them in order" with test_tabs {
  play(() => {
    admin = signed_in("admin")
    tab = admin.open_tab("/")
    fill_in_plan(tab)
    expect tab.texts(css("output")) == ["1h 45m of driving"]
    tab.press_in("Move Stop 2", "space")
    tab.press("up")
    tab.press("space")
    tab.click("Create the board")

    saved = copy admin.send(Server.trips.list())[0].plan
    expect saved.names_by_position() == ["The Crown", "Keele", "Forton", "Holker Street"]
    expect saved.stops.map(stop => Int(stop.minutes)) == [25, 30, 50]
  })
}

test "a convoy that would set off after kickoff is explained, and the typing stays" with test_tabs {
  play(() => {
    tab = signed_in("admin").open_tab("/")
    fill_in_plan(tab)
    tab.type("Convoy sets off", "2027-03-06T16:00")
    tab.click("Create the board")
    expect tab.has_text(css("form"), "The convoy has to set off before kickoff.")
    expect tab.value("Stop 2") == "Keele"
  })
}

test "stops that the convoy is using can be renamed, and only later ones moved" with test_tabs {
  play(() => {
    Scene { admin, trip, dana, .. } = dana_is_stranded()
    tab = admin.open_tab("/")
    expect tab.texts(css(".ticket .badge")) == ["4 stranded"]
    tab.visit("/trips/{trip}/plan")
    tab.click("Remove Stop 3")
    tab.click("Save the plan")
    expect tab.has_text(css("form"), "The convoy is using the route as far as Tebay.")

    _ = admin.send(replanning(trip, plan => {
      plan.stops[1].name = "Charnock"
      plan.stops.insert(3, Stop { id: 9, name: "Southwaite" })
    }))

    expect dana.open_board().is_visible("dana's group, at Charnock")
  })
}

test "the route can't be cut short behind a car that was repaired on the road" {
  play(() => {
    (admin, trip) = planned_trip()
    sam = driver_of(admin, trip, "sam", seats(3))
    sam.break_down(waiting_at(3, 2, is_on_road: true))
    sam.resume(seats(3))
    expect admin.send(replanning(trip, plan => plan.stops.truncate(3))) fails e
      and e.message.contains("as far as Brunton Park")
  })
}

// Eve checked in at Keele at 10:00, and was repaired at this place at 10:40. Or else she picked Bo
// up there, and his car has left the board. Returns the admin and Eve.
fn eve_was_last_at(place: Report, is_repair: Bool) -> (TestClient, Driver) {
  (admin, trip) = planned_trip()
  eve = driver_of(admin, trip, "eve", seats(3))
  wait(today_at("10:00") - Clock.now())
  eve.check_in(1)
  wait(40m)
  if is_repair {
    eve.break_down(place)
    eve.resume(seats(3))
  } else {
    bo = driver_of(admin, trip, "bo", seats(0))
    bo.break_down(place)
    eve.accept(1)
    eve.confirm(1)
    bo.client.send(Server.cars.remove(trip, bo.seen()))
  }

  (admin, eve)
}

fn add_sandbach(edit plan: Plan) {
  plan.stops.insert(1, Stop { id: 9, name: "Sandbach", minutes: 10 })
}

test "a car that was last placed on the road holds the next stop" with test_tabs {
  play(() => {
    (admin, eve) = eve_was_last_at(waiting_past(1, 40, 1), each(true, false))
    for call in [
      replanning(eve.trip, plan => add_sandbach(edit plan)),
      replanning(eve.trip, plan => _ = plan.stops.remove(1)),
    ] {
      expect admin.send(call) fails e
        and e.message.starts_with("The convoy is using the route as far as Charnock Richard.")
    }

    expect eve.open_board().texts(css(".arrival")) == ["Due ~12:25 PM"]
    _ = admin.send(replanning(eve.trip, plan => {
      plan.stops[1] = Stop { id: 2, name: "Charnock", minutes: 50 }
      plan.stops.insert(2, Stop { id: 9, name: "Lancaster" })
    }))
  })
}

test "a car that was last placed at a stop doesn't hold the next" {
  play(() => {
    (admin, eve) = eve_was_last_at(waiting_at(1, 1), each(true, false))
    _ = admin.send(replanning(eve.trip, plan => add_sandbach(edit plan)))
  })
}

test "a driver whose screen has the old route isn't put at the wrong stop" {
  play(() => {
    (admin, trip) = planned_trip()
    sam = driver_of(admin, trip, "sam", seats(3))
    _ = admin.send(replanning(trip, plan => plan.stops.insert(0, Stop { id: 9, name: "Stafford" })))
    expect sam.break_down(waiting_at(2, 2)) fails e and e.message.contains("route has just changed")
    sam.check_in(1)
    expect sam.car().standing.position == 2
  })
}

test "only an organizer changes a plan, not over another's change, and not into the past" {
  play(() => {
    (admin, trip) = planned_trip()
    (sam, _) = traveler(admin, trip, "sam")
    renaming = replanning(trip, plan => plan.opponent = "Barrow")
    expect sam.send(renaming) fails e and e.kind is :forbidden
    expect sam.send(Server.trips.delete(trip, Seen.of(sample_plan()))) fails e
      and e.kind is :forbidden

    wait(1h)
    expect admin.send(replanning(trip, plan => plan.kickoff = today_at("09:45"))) fails e
      and e.message == "That kickoff has already passed."
    _ = admin.send(renaming)
    expect admin.send(replanning(trip, plan => plan.opponent = "Bury")) fails e
      and e.code == "changed_elsewhere"
    wait(15h)
    expect admin.send(renaming) fails e and e.message.contains("This trip is over")
  })
}

test "a trip can't be deleted while fans are stranded, and then it's gone for all" with test_tabs {
  play(() => {
    Scene { admin, trip, dana, sam } = dana_is_stranded()
    expect admin.send(Server.trips.delete(trip, Seen.of(sample_plan()))) fails e
      and e.message.contains("still stranded")
    dana.resume(seats(1))

    tab = admin.open_tab("/trips/{trip}/plan")
    tab.click("Delete trip")
    tab.click("Delete")
    expect tab.address() == "/" and sam.client.send(Server.trips.list()).is_empty()
    expect sam.open_board().is_visible("You aren't on this trip, or it has been deleted.")
  })
}
