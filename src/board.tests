// The convoy sets off at 09:30, and its legs take 30, 45, 60 and 40 minutes.
import calls { Edit }
import test_tabs { becomes_true, browser_only, css }
import server/scenarios { wait }
import ../share/car { Details }
import ../share/plan { Plan }
import ./account { signed_in }
import ./cars
import ./fixtures { sample_plan, seats, today_at, waiting_at }
import ./main { play }
import ./people { invited }
import ./scenes { driver_of, planned_trip, traveler }
import ./screens { figure, next_stop }
import ./travelers
import ./trips

with scenarios, test_tabs

test "a driver adds their car, checks in with new numbers, and takes back a slip" {
  play(() => {
    (admin, trip) = planned_trip()
    tab = traveler(admin, trip, "sam").0.open_tab("/")
    tab.click("Carlisle United")
    expect tab.texts(css(".scoreboard")) == [
      "Away at Carlisle United Sets off Mar 1 at 9:30 AM from Club car park Kickoff 1:00 PM in 4 hours",
    ]
    expect figure(tab, "At the ground") == "0 of 0"
    tab.click("I'm driving")
    tab.type("Car", "Blue Golf")
    tab.click("Passengers: more")
    tab.click("Add my car")
    expect tab.texts(css(".home .car")) == ["sam (you) 2 aboard · 3 free seats"]

    tab.click("Passengers: more")
    tab.click("Empty seats: fewer")
    tab.click("Check in")
    expect tab.texts(css(".car")) == ["sam (you) 3 aboard · 2 free seats Due ~12:25 PM"]

    wait(1s)
    tab.type("Which stop are you at?", "Brunton Park")
    tab.click("Check in")
    expect figure(tab, "At the ground") == "3 of 3" and figure(tab, "Free seats") == "0"
    tab.click("Undo check-in")
    expect next_stop(tab) == "Keele" and figure(tab, "Free seats") == "2"
  })
}

test "in the last day before kickoff, an open header counts down to the nearest minute" {
  play(() => {
    (admin, kickoff) = (signed_in("admin"), today_at("13:00") + 48h)
    trip = admin.send(Server.trips.create(Plan { ..sample_plan(), kickoff }))
    (left, earlier, later) = each(
      (24h, "in 1 day", "in 24 hours"),
      (1h + 50m + 30s, "in 1 hour 51 minutes", "in 1 hour 50 minutes"),
      (2h + 30s, "in 2 hours 1 minute", "in 2 hours"),
      (59m + 30s, "in 1 hour", "in 59 minutes"),
      (30s, "in 1 minute", "in less than a minute"),
      (0s, "in less than a minute", "now"),
    )
    wait(kickoff - left - 5s - Clock.now())
    tab = admin.open_tab("/trips/{trip}")
    expect tab.texts(css(".kickoff p:last-child")) == [earlier]
    wait(10s)
    expect tab.texts(css(".kickoff p:last-child")) == [later]
  })
}

test "an open board's title counts the fans at the roadside, until the trip is over" {
  play(() => {
    (admin, trip) = planned_trip()
    (ann, eve) = (driver_of(admin, trip, "Ann", seats(0)), driver_of(admin, trip, "Eve", seats(3)))
    eve.check_in(1)
    olive = invited("Olive", :organizer).0
    tab = olive.open_tab("/trips/{trip}")
    expect tab.title() == "Away at Carlisle United"
    ann.break_down(waiting_at(2, 4))
    wait(3s)
    expect tab.title() == "(4 stranded) Away at Carlisle United"
    eve.accept(3)
    wait(3s)
    expect tab.title() == "(4 stranded) Away at Carlisle United"
    eve.confirm(3)
    wait(3s)
    expect tab.title() == "(1 stranded) Away at Carlisle United"
    tab.close()

    wait(15h + 59m)  // It's 00:59.
    reopened = olive.open_tab("/trips/{trip}")
    expect reopened.title() == "(1 stranded) Away at Carlisle United"
    wait(2m)
    expect reopened.title() == "Away at Carlisle United"
  })
}

test "the road shows each car at its last stop, and who has gone quiet" {
  play(() => {
    (admin, trip) = planned_trip()
    sam = driver_of(admin, trip, "sam", seats(3))
    raj = driver_of(admin, trip, "raj", seats(1, passengers: 3))
    kim = driver_of(admin, trip, "kim", seats(2, passengers: 0))
    wait(1h)
    sam.check_in(1)
    wait(1h)
    raj.check_in(1)
    kim.check_in(4)
    tab = raj.open_board()
    expect figure(tab, "Quiet cars") == "0"

    // Nothing is saved meanwhile, so only the clock can bring this to the screen.
    wait(6m)
    expect tab.texts(css(".place")) == [
      "Club car park 9:30 AM",
      "1 Keele 10:00 AM sam 2 aboard · 3 free seats Last heard 1 hour ago Gone quiet raj (you) 4 aboard · 1 free seat After kickoff ~1:25 PM",
      "2 Charnock Richard 10:45 AM",
      "3 Tebay 11:45 AM",
      "Brunton Park 12:25 PM kim 1 aboard Arrived 11:00 AM",
    ]
    expect figure(tab, "Quiet cars") == "1" and figure(tab, "Free seats") == "4"
    expect figure(tab, "At the ground") == "1 of 7"
    expect tab.attribute("Call sam", "href") == "tel:07700900123"

    sam.open_board().click("Not there yet, all fine")
    expect becomes_true(5s, () => figure(tab, "Quiet cars") == "0")
  })
}

test "a check-in is made once, whatever the network does" {
  play(() => {
    (admin, trip) = planned_trip()
    sam = driver_of(admin, trip, "sam", seats(3))
    tab = sam.open_board()
    tab.set_network(each(:lost_request(1), :lost_reply(1), :repeat(5s)))
    tab.click("Check in")
    wait(45s)
    expect sam.car().check_ins.size == 1 and next_stop(tab) == "Keele"
  })
}

test "a driver corrects their phone number, and then takes their car off the board" {
  play(() => {
    (admin, trip) = planned_trip()
    sam = driver_of(admin, trip, "sam", seats(3))
    tab = sam.open_board()
    tab.click("More for this car")
    tab.click("Change car or phone")
    tab.type("Phone", "ask Raj")
    tab.click("Save")
    expect tab.is_visible("Enter a phone number in digits, or leave it blank.")
    tab.type("Phone", "+44 7700 900456")
    tab.click("Save")
    expect sam.car().details.phone == "+44 7700 900456"
    expect admin.open_tab("/trips/{trip}").is_visible("I'm driving")

    tab.click("More for this car")
    tab.click("Take off the board")
    tab.click("Take it off")
    expect tab.is_visible("I'm driving") and sam.board().cars.is_empty()
  })
}

test "the sheet shows who passed which stop, and an organizer checks a car in from it" {
  play(() => {
    (admin, trip) = planned_trip()
    tab = admin.open_tab("/trips/{trip}/cars")
    expect tab.is_visible("No cars have been added yet.")
    raj = driver_of(admin, trip, "raj", seats(1, passengers: 3))
    sam = driver_of(admin, trip, "sam", seats(3))
    sam.check_in(0)
    wait(65m)
    sam.check_in(2)
    wait(2s)
    expect tab.texts(css("tbody tr", showing: "Golf")) == [
      "sam sam's Golf 07700 900123 On the way 9:00 AM passed 10:05 AM – – 1 3 Open",
      "raj raj's Golf 07700 900123 Gone quiet – – – – – 3 1 Open",
    ]

    tab.click("Open raj's car")
    tab.type("Which stop are you at?", "Keele")
    tab.click("Check in")
    expect raj.car().standing.position == 1 and raj.car().status is :on_the_way
    expect not raj.client.open_tab("/trips/{trip}/cars").is_visible("Open sam's car")
  })
}

test "a driver isn't checked in at the next stop because an organizer has just done this one" {
  play(() => {
    (admin, trip) = planned_trip()
    sam = driver_of(admin, trip, "sam", seats(3))
    tab = sam.open_board()
    admin.send(sam.checking_in(0))
    wait(3s)
    tab.click("Check in")
    expect tab.has_text(css("body"), "changed since") and sam.car().standing.position == 0
    wait(1s)
    tab.click("Check in")
    expect sam.car().standing.position == 1
  })
}

test "a number that's written with a country code and a (0) is dialed without the 0" {
  play(() => {
    (admin, trip) = planned_trip()
    sam = driver_of(admin, trip, "sam", seats(3))
    details = Details { description: "A van", phone: "+44 (0)7700 900456" }
    _ = sam.client.send(sam.describing(details))
    wait(1h)
    tab = admin.open_tab("/trips/{trip}")
    expect tab.attribute("Call sam", "href") == "tel:+447700900456"
    tab.click("Cars")
    expect tab.attribute("+44 (0)7700 900456", "href") == "tel:+447700900456"
  })
}

test "a driver's number is shown until the trip is over, and then only their car is" {
  play(() => {
    (admin, trip) = planned_trip()
    ((ann, _), cy) = (traveler(admin, trip, "ann"), driver_of(admin, trip, "cy", seats(4)))
    cy.check_in(1)
    viewer = each(ann, admin)
    wait(15h + 59m)  // It's 00:59.
    (road, sheet) = (viewer.open_tab("/trips/{trip}"), viewer.open_tab("/trips/{trip}/cars"))
    expect road.attribute("Call cy", "href") == "tel:07700900123"
    expect sheet.attribute("07700 900123", "href") == "tel:07700900123"

    wait(2m)
    if each(false, true) { cy.client.send(Server.travelers.leave(trip)) }
    expect road.count(css(`a[href^="tel:"]`)) == 0 and road.has_text(css(".road"), "cy")
    expect sheet.texts(css("tbody tr", showing: "Golf"))
      == ["cy cy's Golf Gone quiet passed 9:00 AM – – – 1 4"]
    for path in ["", "/cars", "/travelers", "/plan"] {
      expect not viewer.open_tab("/trips/{trip}{path}").screen().contains("900123")
    }

    expect not viewer.post_call(Server.board.get(trip)).contains("900123")
  })
}

test "the source of a page that the server draws has no number once the trip is over" {
  browser_only()
  play(() => {
    (admin, trip) = planned_trip()
    _ = driver_of(admin, trip, "cy", seats(4))
    expect admin.get("/trips/{trip}/cars").contains("900123")
    wait(16h)
    for path in ["", "/cars", "/travelers", "/plan"] {
      expect not admin.get("/trips/{trip}{path}").contains("900123")
    }
  })
}

test "an edit of a past trip's car neither gives its number nor confirms a guess at it" {
  play(() => {
    (admin, trip) = planned_trip()
    cy = driver_of(admin, trip, "cy", seats(4))
    wait(16h)
    guess = Details { description: "cy's Golf", phone: each("", "07700 900123") }
    editing = Server.cars.describe(trip, cy.id, Edit.of(guess, Details { description: "A van" }))
    reply = each(admin, cy.client).post_call(editing)
    expect not reply.contains("900123") and reply.contains("This trip is over")
  })
}

test "a form with a driver's number doesn't stay open once the trip is over" {
  play(() => {
    (admin, trip) = planned_trip()
    _ = driver_of(admin, trip, "cy", seats(4))
    wait(15h + 59m)
    tab = admin.open_tab("/trips/{trip}/cars")
    for button in ["Open cy's car", "More for this car", "Change car or phone"] {
      tab.click(button)
    }

    tab.type("Car", "A van")
    expect tab.value("Phone") == "07700 900123"
    wait(2m)
    expect tab.count(css("dialog")) == 0
  })
}

test "an edit that's sent again once the trip is over doesn't bring the number back" {
  play(() => {
    (admin, trip) = planned_trip()
    cy = driver_of(admin, trip, "cy", seats(4))
    same_key = admin.with_header("idempotency-key", "k1")
    editing = cy.describing(Details { ..cy.car().details, description: "A van" })
    _ = same_key.send(editing)
    wait(16h)
    expect not same_key.post_call(editing).contains("900123")
  })
}

test "a driver is told that their new number was saved, even if the reply is lost" {
  play(() => {
    (admin, trip) = planned_trip()
    sam = driver_of(admin, trip, "sam", seats(3))
    tab = sam.open_board()
    tab.click("More for this car")
    tab.click("Change car or phone")
    tab.type("Phone", "07700 900456")
    tab.set_network(:lost_reply(1))
    tab.click("Save")
    wait(45s)
    expect tab.has_text(css("dialog"), "That was saved")
      and sam.car().details.phone == "07700 900456"
  })
}
