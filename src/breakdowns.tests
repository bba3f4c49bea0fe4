import calls { Edit }
import test_tabs { becomes_true, css }
import server/scenarios { wait }
import ../share/breakdown { Report }
import ../share/plan { Stop }
import ./fixtures { sample_plan, seats, waiting_at, waiting_past }
import ./main { play }
import ./scenes { Driver, Scene, dana_is_stranded, driver_of, planned_trip, replanning, traveler }
import ./screens {
  directions_field, figure, headlines, minutes_field, newest, next_stop, number_field,
  open_update_form, place_field, save_number,
}
import ./trips

with scenarios, test_tabs

test "a driver marks where their group is waiting, and a fan's board shows it at once" {
  play(() => {
    (admin, trip) = planned_trip()
    dana = driver_of(admin, trip, "dana", seats(1, passengers: 3))
    dana.check_in(2)
    (tab, fan) = (dana.open_board(), traveler(admin, trip, "fan").0.open_tab("/trips/{trip}"))
    tab.click("Report a breakdown")
    expect tab.value(number_field) == "4"
    expect tab.texts(css("dialog option")) == [
      "at Charnock Richard",
      "between Charnock Richard and Tebay",
      "at Tebay",
      "between Tebay and Brunton Park",
    ]
    tab.type(place_field, "at Tebay")
    tab.type(number_field, "3")
    tab.type(directions_field, "By the duck pond")
    tab.click("Find us seats")
    expect not tab.is_visible("Report a breakdown") and not tab.is_visible("Undo check-in")

    expect becomes_true(3s, () => figure(fan, "Need a ride") == "3")
    expect fan.is_visible("dana's group, at Tebay") and fan.is_visible("By the duck pond")
    expect fan.texts(css(".place"))[3]
      == "3 Tebay 11:45 AM dana: 3 still need a ride Broken down at Tebay"
    expect figure(fan, "Free seats") == "0" and figure(fan, "At the ground") == "0 of 3"
    expect not fan.is_visible("Update place or number")
  })
}

test "a group moves and shrinks, but not below the seats that it's been promised" {
  play(() => {
    Scene { dana, sam, .. } = dana_is_stranded()
    sam.accept(2)
    tab = open_update_form(dana.client, dana.trip)
    tab.type(place_field, "between Charnock Richard and Tebay")
    save_number(tab, 1)
    expect tab.has_text(css("dialog"), "Cars are already coming for 2 of you.")
    save_number(tab, 2)
    tab.click("No")
    expect headlines(tab) == ["2 waiting for pickup"]
    expect sam.group().report == waiting_at(2, 2, is_on_road: true)
  })
}

test "a repaired car rejoins without those who were picked up, and frees the promised seats" {
  play(() => {
    Scene { dana, sam, .. } = dana_is_stranded()
    sam.accept(2)
    sam.confirm(2)
    sam.accept(1)
    tab = dana.open_board()
    expect tab.attribute(css(".tally"), "aria-label")
      == "2 aboard, 1 promised a seat, 1 without one"
    expect [".aboard", ".promised", ".needy"].map(kind => tab.count(css(".tally {kind}")))
      == [2, 1, 1]

    tab.click("The car is moving again")
    tab.click("Rejoin the convoy")
    expect dana.car().standing.load == seats(3, passengers: 1) and sam.car().free_seats == 1
    expect next_stop(tab) == "Tebay" and figure(tab, "Rescued") == "2"
    expect figure(tab, "Need a ride") == "0" and figure(tab, "Pickup coming") == "0"
    expect figure(tab, "At the ground") == "0 of 6"
  })
}

test "a breakdown form doesn't show one place and send another after a check-in from elsewhere" {
  play(() => {
    Scene { admin, sam, .. } = dana_is_stranded()
    tab = sam.open_board()
    tab.click("Report a breakdown")
    tab.type(directions_field, "By the duck pond")
    admin.send(sam.checking_in(2))
    wait(3s)
    expect tab.has_text(css("dialog"), "Choose a place")
    tab.type(place_field, "at Charnock Richard")
    tab.click("Find us seats")
    expect sam.board().groups[1].report
      == Report { ..waiting_at(2, 2), directions: "By the duck pond" }
  })
}

test "whatever changes while the breakdown form is open, it reports the place that it shows" {
  play(() => {
    (admin, trip) = planned_trip()
    sam = driver_of(admin, trip, "sam", seats(3))
    tab = sam.open_board()
    tab.click("Report a breakdown")
    tab.type(place_field, each("at Keele", "at Tebay"))
    var plan = sample_plan()
    match each(0..3) {
      0 => sam.check_in(2)
      1 => plan.stops.remove_range(0, 2)
      else => plan.stops.insert(0, Stop { id: 9, name: "Stafford" })
    }

    _ = admin.send(Server.trips.update(trip, Edit.of(sample_plan(), plan)))
    wait(3s)
    chosen = tab.value(place_field)
    shown = copy tab.texts(css("dialog option[value='{chosen}']"))[0]

    // The first press is stopped if the route has changed.
    for _ in 0..2 {
      if tab.is_visible("Find us seats") { tab.click("Find us seats") }
      wait(1s)
    }

    reported = sam.board().groups.first()?.report.spot.describe(plan)
    expect (reported else "Choose a place") == shown
  })
}

test "fans who are picked up while the form to rejoin is open aren't left in its numbers" {
  play(() => {
    Scene { dana, sam, .. } = dana_is_stranded()
    sam.accept(2)
    tab = dana.open_board()
    tab.click("The car is moving again")
    sam.confirm(2)
    wait(3s)
    tab.click("Rejoin the convoy")
    expect tab.has_text(css("dialog"), "changed since")
    expect tab.texts(css("dialog output")) == ["1", "3"]
  })
}

test "a car that rejoins with the numbers that it's offered counts no fan twice, and loses no seat" {
  play(() => {
    Scene { dana, sam, .. } = dana_is_stranded()
    (tab, opened_after) = (dana.open_board(), each(0..=2))
    for pickups in 0..=2 {
      if pickups == opened_after { tab.click("The car is moving again") }
      if pickups < 2 {
        sam.accept(1)
        sam.confirm(1)
        wait(3s)
      }
    }

    // The first press is stopped if a pickup came after the form was opened.
    for _ in 0..2 {
      if tab.is_visible("Rejoin the convoy") { tab.click("Rejoin the convoy") }
      wait(1s)
    }

    expect figure(tab, "At the ground") == "0 of 6" and figure(tab, "Free seats") == "4"
  })
}

// ## Minutes past a stop

test "a group on the road says how far along it is, and the card and the log show that" {
  play(() => {
    (admin, trip) = planned_trip()
    sam = driver_of(admin, trip, "sam", seats(0, passengers: 4))
    sam.check_in(1)
    tab = sam.open_board()
    tab.click("Report a breakdown")
    tab.type(minutes_field, "20")
    tab.click("Find us seats")
    expect tab.is_visible("sam's group, 20 minutes past Keele")

    for (typed, place) in [
      ("0", "0 minutes past Keele"),
      ("45", "45 minutes past Keele"),
      ("", "between Keele and Charnock Richard"),
    ] {
      wait(1s)
      tab.click("Update place or number")
      tab.type(minutes_field, typed)
      tab.click("Save")
      expect tab.is_visible("sam's group, {place}")
      expect newest(tab, 1) == ["sam now has 5 waiting {place}."]
    }

    expect tab.is_visible(
      "sam broke down 20 minutes past Keele, with 5 waiting. Ring 07700 900123."
    )
  })
}

test "minutes that aren't on the leg are refused, and so are any at a stop" {
  play(() => {
    Scene { dana, sam, .. } = dana_is_stranded()
    (report, why) = each(
      (waiting_past(1, 46, 5), "enter from 0 to 45"),
      (Report { ..waiting_at(1, 5), minutes_past: 0 }, "Leave the minutes blank"),
    )
    expect sam.break_down(report) fails e and e.message.contains(why)
    expect dana.report_again(report) fails e and e.message.contains(why)
  })
}

test "the form explains a bad number of minutes, and forgets it when another place is chosen" {
  play(() => {
    Scene { sam, .. } = dana_is_stranded()
    tab = sam.open_board()
    tab.click("Report a breakdown")
    (typed, why) = each(("-1", "from 0 minutes"), ("46", "from 0 to 45"), ("2.5", "whole number"))
    tab.type(minutes_field, typed)
    tab.click("Find us seats")
    expect tab.has_text(css("dialog"), why) and sam.board().groups.size == 1

    tab.type(place_field, "at Keele")
    expect not tab.is_visible(minutes_field)
    tab.click("Find us seats")
    expect sam.board().groups[1].report == waiting_at(1, 2)
  })
}

test "minutes that are typed as an organizer moves the group to a stop can be given up" {
  play(() => {
    Scene { admin, dana, .. } = dana_is_stranded()
    dana.report_again(waiting_past(1, none, 4))
    tab = open_update_form(dana.client, dana.trip)
    tab.type(minutes_field, "20")
    Driver { ..dana, client: admin }.report_again(waiting_at(2, 4))

    wait(3s)
    tab.click("Save")
    tab.click("Use theirs")
    expect not tab.is_visible(minutes_field)
    tab.click("Save")
    expect tab.count(css("dialog")) == 0 and dana.group().report == waiting_at(2, 4)
  })
}

test "a group on a leg that's been shortened is at its end, and can still give a new number" {
  play(() => {
    Scene { admin, trip, dana, .. } = dana_is_stranded()
    dana.report_again(waiting_past(1, 40, 4))
    _ = admin.send(replanning(trip, plan => plan.stops[1].minutes = 30))
    tab = dana.open_board()
    expect tab.is_visible("dana's group, 30 minutes past Keele")
    tab.click("Update place or number")
    save_number(tab, 3)
    expect dana.group().report == waiting_past(1, 30, 3)
  })
}

test "new minutes aren't a move, so an answer from before them still counts" {
  play(() => {
    Scene { dana, sam, .. } = dana_is_stranded()
    dana.report_again(waiting_past(1, 40, 4))
    accepting = sam.accepting(1)
    sam.client.send(sam.declining())
    dana.report_again(waiting_past(1, 25, 4))
    expect sam.group().proposals.is_empty()
    sam.client.send(accepting)
  })
}
