// Reporting a breakdown, updating it and ending it.
import tasks
import test_tabs { BrowserTab, becomes_true, css, role }
import server/scenarios { TestClient, wait }
import ../share/plan { Stop }
import ./board { Board }
import ./fixtures { sample_plan, seats, waiting_at, waiting_past }
import ./main { play }
import ./scenes {
  Driver, Roadside, Scene, ann_reports, dana_is_stranded, driver_of, planned_trip, replanning,
  traveler,
}
import ./screens {
  card, clashing_places, directions_field, figure, headlines, minutes_field, newest, next_stop,
  number_field, open_update_form, place_field, question, save_number,
}
import ./trips

with scenarios, test_tabs

// ## Reporting

test "a driver marks where their group is waiting, and a fan's board shows it at once" {
  play(() => {
    (admin, trip) = planned_trip()
    dana = driver_of(admin, trip, "dana", seats(1, passengers: 3))
    dana.check_in(2)
    (tab, fan) = (dana.open_board(), traveler(admin, trip, "fan").0.open_tab("/trips/{trip}"))
    tab.click("Report a breakdown")
    expect tab.value(number_field) == "4"
    expect tab.texts(css("dialog option")) == [
      "at Charnock Richard",
      "between Charnock Richard and Tebay",
      "at Tebay",
      "between Tebay and Brunton Park",
    ]
    tab.type(place_field, "at Tebay")
    tab.type(number_field, "3")
    tab.type(directions_field, "By the duck pond")
    tab.click("Find us seats")
    expect not tab.is_visible("Report a breakdown") and not tab.is_visible("Undo check-in")

    expect becomes_true(3s, () => figure(fan, "Need a ride") == "3")
    expect fan.is_visible("dana's group, at Tebay") and fan.is_visible("By the duck pond")
    expect fan.texts(css(".place"))[3]
      == "3 Tebay 11:45 AM dana: 3 still need a ride Broken down at Tebay"
    expect figure(fan, "Free seats") == "0" and figure(fan, "At the ground") == "0 of 3"
    expect not fan.is_visible("Update place or number")
  })
}

test "a breakdown needs fans and a place on the way, and is reported once" {
  play(() => {
    Scene { dana, sam, .. } = dana_is_stranded()
    for report in [
      waiting_at(2, 0),
      waiting_at(0, 1),
      waiting_at(4, 1),
      waiting_at(99, 1, is_on_road: true),
    ] {
      expect sam.client.send(sam.breaking_down(report)) fails e and e.kind is :invalid
    }

    expect dana.break_down(waiting_at(2, 4)) fails e and e.message.contains("already been reported")
  })
}

test "only its driver or an organizer reports a breakdown, changes it or ends it" {
  play(() => {
    Scene { admin, dana, sam, .. } = dana_is_stranded()
    (updating, resuming) = (dana.updating(waiting_at(2, 0)), dana.resuming(seats(0)))
    expect sam.client.send(updating) fails e and e.kind is :forbidden
    expect sam.client.send(resuming) fails e and e.kind is :forbidden
    expect dana.client.send(sam.breaking_down(waiting_at(2, 1))) fails e and e.kind is :forbidden
    admin.send(sam.breaking_down(waiting_at(2, 1)))
    admin.send(resuming)
    expect sam.board().groups.map(group => group.driver) == [sam.id]
  })
}

test "a breakdown form doesn't show one place and send another after a check-in from elsewhere" {
  play(() => {
    Scene { admin, sam, .. } = dana_is_stranded()
    tab = sam.open_board()
    tab.click("Report a breakdown")
    tab.type(directions_field, "By the duck pond")
    admin.send(sam.checking_in(2))
    wait(3s)
    expect tab.has_text(css("dialog"), "Choose a place")
    tab.type(place_field, "at Charnock Richard")
    tab.click("Find us seats")
    expect sam.board().groups[1].report
      == Report { ..waiting_at(2, 2), directions: "By the duck pond" }
  })
}

test "whatever changes while the breakdown form is open, it reports the place that it shows" {
  play(() => {
    (admin, trip) = planned_trip()
    sam = driver_of(admin, trip, "sam", seats(3))
    tab = sam.open_board()
    tab.click("Report a breakdown")
    tab.type(place_field, each("at Keele", "at Tebay"))
    var plan = sample_plan()
    match each(0..3) {
      0 => sam.check_in(2)
      1 => plan.stops.remove_range(0, 2)
      else => plan.stops.insert(0, Stop { id: 9, name: "Stafford" })
    }

    _ = admin.send(Server.trips.update(trip, Edit.of(sample_plan(), plan)))
    wait(3s)
    chosen = tab.value(place_field)
    shown = copy tab.texts(css("dialog option[value='{chosen}']"))[0]

    // The first press is stopped if the route has changed.
    for _ in 0..2 {
      if tab.is_visible("Find us seats") { tab.click("Find us seats") }
      wait(1s)
    }

    reported = sam.board().groups.first()?.report.spot.describe(plan)
    expect (reported else "Choose a place") == shown
  })
}

// ## Minutes past a stop

test "a group on the road says how far along it is, and the card and the log show that" {
  play(() => {
    (admin, trip) = planned_trip()
    sam = driver_of(admin, trip, "sam", seats(0, passengers: 4))
    sam.check_in(1)
    tab = sam.open_board()
    tab.click("Report a breakdown")
    tab.type(minutes_field, "20")
    tab.click("Find us seats")
    expect tab.is_visible("sam's group, 20 minutes past Keele")

    for (typed, place) in [
      ("0", "0 minutes past Keele"),
      ("45", "45 minutes past Keele"),
      ("", "between Keele and Charnock Richard"),
    ] {
      wait(1s)
      tab.click("Update place or number")
      tab.type(minutes_field, typed)
      tab.click("Save")
      expect tab.is_visible("sam's group, {place}")
      expect newest(tab, 1) == ["sam now has 5 waiting {place}."]
    }

    expect tab.is_visible(
      "sam broke down 20 minutes past Keele, with 5 waiting. Ring 07700 900123."
    )
  })
}

test "minutes that aren't on the leg are refused, and so are any at a stop" {
  play(() => {
    Scene { dana, sam, .. } = dana_is_stranded()
    (report, why) = each(
      (waiting_past(1, 46, 5), "enter from 0 to 45"),
      (Report { ..waiting_at(1, 5), minutes_past: 0 }, "Leave the minutes blank"),
    )
    expect sam.break_down(report) fails e and e.message.contains(why)
    expect dana.report_again(report) fails e and e.message.contains(why)
  })
}

test "the form explains a bad number of minutes, and forgets it when another place is chosen" {
  play(() => {
    Scene { sam, .. } = dana_is_stranded()
    tab = sam.open_board()
    tab.click("Report a breakdown")
    (typed, why) = each(("-1", "from 0 minutes"), ("46", "from 0 to 45"), ("2.5", "whole number"))
    tab.type(minutes_field, typed)
    tab.click("Find us seats")
    expect tab.has_text(css("dialog"), why) and sam.board().groups.size == 1

    tab.type(place_field, "at Keele")
    expect not tab.is_visible(minutes_field)
    tab.click("Find us seats")
    expect sam.board().groups[1].report == waiting_at(1, 2)
  })
}

test "minutes that are typed as an organizer moves the group to a stop can be given up" {
  play(() => {
    Scene { admin, dana, .. } = dana_is_stranded()
    dana.report_again(waiting_past(1, none, 4))
    tab = open_update_form(dana.client, dana.trip)
    tab.type(minutes_field, "20")
    Driver { ..dana, client: admin }.report_again(waiting_at(2, 4))

    wait(3s)
    tab.click("Save")
    tab.click("Use theirs")
    expect not tab.is_visible(minutes_field)
    tab.click("Save")
    expect tab.count(css("dialog")) == 0 and dana.group().report == waiting_at(2, 4)
  })
}

test "a group on a leg that's been shortened is at its end, and can still give a new number" {
  play(() => {
    Scene { admin, trip, dana, .. } = dana_is_stranded()
    dana.report_again(waiting_past(1, 40, 4))
    _ = admin.send(replanning(trip, plan => plan.stops[1].minutes = 30))
    tab = dana.open_board()
    expect tab.is_visible("dana's group, 30 minutes past Keele")
    tab.click("Update place or number")
    save_number(tab, 3)
    expect dana.group().report == waiting_past(1, 30, 3)
  })
}

test "new minutes aren't a move, so an answer from before them still counts" {
  play(() => {
    Scene { dana, sam, .. } = dana_is_stranded()
    dana.report_again(waiting_past(1, 40, 4))
    accepting = sam.accepting(1)
    sam.client.send(sam.declining())
    dana.report_again(waiting_past(1, 25, 4))
    expect sam.group().proposals.is_empty()
    sam.client.send(accepting)
  })
}

// ## A new number

test "a group moves and shrinks, but not below the seats that it's been promised" {
  play(() => {
    Scene { dana, sam, .. } = dana_is_stranded()
    sam.accept(2)
    tab = open_update_form(dana.client, dana.trip)
    tab.type(place_field, "between Charnock Richard and Tebay")
    save_number(tab, 1)
    expect tab.has_text(css("dialog"), "Cars are already coming for 2 of you.")
    save_number(tab, 2)
    tab.click("No")
    expect headlines(tab) == ["2 waiting for pickup"]
    expect sam.group().report == waiting_at(2, 2, is_on_road: true)
  })
}

test "fans who leave in a promised car are only taken off once" {
  play(() => {
    Roadside { trip, ann, eve, .. } = ann_reports(waiting_at(1, 4))
    eve.accept(2)
    tab = open_update_form(ann.client, trip)
    log = newest(tab, 1)
    tab.type(directions_field, "By the duck pond")
    save_number(tab, 2)
    expect question(tab) == "That's 2 fewer. Did any of them leave in Eve's car?"
    tab.click("Yes")
    expect tab.has_text(css("dialog"), "Press “They're aboard”")
    tab.click("OK")
    wait(3s)
    expect ann.group().report == waiting_at(1, 4) and newest(tab, 1) == log

    eve.confirm(2)
    wait(3s)
    expect headlines(tab) == ["2 still need a ride"] and figure(tab, "Rescued") == "2"
  })
}

test "a lower number is saved once its driver or an organizer says that they left another way" {
  play(() => {
    Roadside { trip, olive, ann, eve, .. } = ann_reports(waiting_at(1, 4))
    eve.accept(2)
    tab = open_update_form(each(copy ann.client, olive), trip)
    save_number(tab, 1)
    expect tab.has_text(css("dialog"), "Cars are already coming for 2") and question(tab) == ""

    save_number(tab, 2)
    for _ in 0..2 { tab.press_in(number_field, "enter") }
    expect question(tab).contains("Eve's car") and ann.group().report.waiting == 4
    tab.click("No")
    expect tab.count(css("dialog")) == 0
    wait(3s)
    expect headlines(tab) == ["2 waiting for pickup"]
    eve.confirm(2)
    wait(3s)
    expect headlines(tab) == ["Nobody is waiting"]
  })
}

test "the question follows the number that's typed, and is forgotten if the form is canceled" {
  play(() => {
    Roadside { trip, ann, eve, .. } = ann_reports(waiting_at(2, 4))
    eve.accept(2)
    tab = open_update_form(ann.client, trip)
    log = newest(tab, 1)
    save_number(tab, 3)
    expect question(tab) == "That's 1 fewer. Did any of them leave in Eve's car?"
    tab.type(number_field, "2")
    expect question(tab).starts_with("That's 2 fewer.") and not tab.is_visible("Save")
    tab.type(number_field, "4")
    expect question(tab) == "" and tab.is_visible("Save")

    tab.type(number_field, "2")
    tab.click("Cancel")
    wait(3s)
    expect ann.group().report.waiting == 4 and newest(tab, 1) == log

    tab.click("Update place or number")
    tab.type(number_field, "2")
    expect question(tab) == ""
    tab.click("Save")
    expect question(tab).starts_with("That's 2 fewer.")
  })
}

test "nothing is asked about a higher number, a place, directions or a group with no promise" {
  play(() => {
    Roadside { admin, trip, ann, eve, .. } = ann_reports(waiting_at(1, 4))
    (field, typed, saved) = each(
      (number_field, "5", waiting_at(1, 5)),
      (place_field, "at Tebay", waiting_at(3, 4)),
      (directions_field, "Gate", Report { ..waiting_at(1, 4), directions: "Gate" }),
      (number_field, "2", waiting_at(1, 2)),
    )
    if saved.waiting >= 4 {
      eve.accept(2)
    } else {
      bo = driver_of(admin, trip, "Bo", seats(0))
      bo.break_down(waiting_at(2, 2))
      eve.accept(2, of: bo)
    }

    tab = open_update_form(ann.client, trip)
    tab.type(field, typed)
    tab.click("Save")
    expect tab.count(css("dialog")) == 0 and ann.group().report == saved
  })
}

test "a lower number waits for an answer about a new promise, even one that the screen hadn't shown" {
  play(() => {
    Roadside { trip, ann, eve, .. } = ann_reports(waiting_at(1, 4))
    tab = open_update_form(ann.client, trip)
    is_behind = each(false, true)
    if is_behind { tab.set_network(:offline) }
    eve.accept(2)
    wait(3s)
    save_number(tab, 2)
    expect tab.is_visible("Eve is fetching 2") != is_behind
    tab.set_network(:ok)
    wait(10s)
    expect question(tab).contains("Eve's car") and ann.group().report.waiting == 4
    tab.click("No")
    wait(3s)
    expect headlines(tab) == ["2 waiting for pickup"]
  })
}

test "an answer doesn't cover a car that the question didn't name" {
  play(() => {
    Roadside { admin, trip, ann, eve, .. } = ann_reports(waiting_at(1, 4))
    eve.accept(1)
    tab = open_update_form(ann.client, trip)
    save_number(tab, 2)
    tab.set_network(each(:ok, :offline))
    driver_of(admin, trip, "Raj", seats(1)).accept(1)
    wait(3s)
    tab.click("No")
    tab.set_network(:ok)
    wait(10s)
    expect question(tab) == "That's 2 fewer. Did any of them leave in Eve's car or Raj's car?"
    expect ann.group().report.waiting == 4
    tab.click("No")
    wait(3s)
    expect headlines(tab) == ["2 waiting for pickup"]
  })
}

test "an organizer who changes the number as its driver does chooses one, and is shown no places" {
  play(() => {
    Roadside { trip, olive, ann, .. } = ann_reports(waiting_at(2, 4))
    tab = open_update_form(olive, trip)
    tab.type(number_field, "5")
    ann.report_again(waiting_at(2, 3))
    wait(3s)
    tab.click("Save")
    expect ann.group().report.waiting == 3 and clashing_places(tab).is_empty()
    expect tab.has_text(css("dialog"), "This changed to “3” while you were editing.")

    (answer, waiting) = each(("Keep mine", 5), ("Use theirs", 3))
    tab.click(answer)
    tab.click("Save")
    expect tab.count(css("dialog")) == 0 and ann.group().report.waiting == waiting
  })
}

test "a lower number that races a confirmation doesn't take the same fans off again" {
  play(() => {
    Roadside { ann, eve, .. } = ann_reports(waiting_at(1, 4))
    eve.accept(2)
    (lowering, confirming) = (ann.updating(waiting_at(1, 2)), eve.confirming(2))
    simulate(only: [], () => {
      _ = tasks.map_index(2, i => {
        if i == 0 { ann.client.post_call(lowering) } else { eve.client.post_call(confirming) }
      })

      expect ann.group().report.waiting == 2 and ann.board().totals.rescued == 2
    })
  })
}

test "a group that shrinks as a driver accepts isn't promised more seats than it needs" {
  play(() => {
    Scene { dana, sam, .. } = dana_is_stranded()
    (accepting, shrinking) = (sam.accepting(3), dana.updating(waiting_at(2, 2)))
    simulate(only: [], () => {
      is_saved = tasks.map_index(2, i => {
        reply = if i == 0 {
          sam.client.post_call(accepting)
        } else {
          dana.client.post_call(shrinking)
        }

        reply.status() == 200
      })

      totals = sam.board().totals
      expect is_saved[0] != is_saved[1]
      expect (totals.needing_ride, totals.awaiting_pickup)
        == if is_saved[0] { (1, 3) } else { (2, 0) }
    })
  })
}

// ## Two people who change the place

test "an organizer who moves a group as its driver does is shown both places, and chooses" {
  play(() => {
    Roadside { admin, trip, olive, ann, .. } = ann_reports(waiting_at(1, 3))
    driver_of(admin, trip, "Raj", seats(3)).check_in(2)
    tab = open_update_form(olive, trip)
    tab.type(place_field, "at Charnock Richard")
    ann.report_again(waiting_past(1, 40, 3))
    wait(3s)
    tab.click("Save")
    expect clashing_places(tab) == ["Mine: at Charnock Richard", "Theirs: 40 minutes past Keele"]

    (answer, saved, asked) = each(
      ("Keep mine", waiting_at(2, 3), "Raj: Asked for 3, Eve: Backup"),
      ("Use theirs", waiting_past(1, 40, 3), "Eve: Asked for 3"),
    )
    tab.click(answer)
    tab.click("Save")
    expect tab.count(css("dialog")) == 0 and ann.group().report == saved
    expect card(tab, "Ann").join(", ") == asked
  })
}

test "minutes that are typed for one stretch of road are never saved for another" {
  play(() => {
    Roadside { trip, olive, ann, .. } = ann_reports(waiting_past(1, none, 3))
    tab = open_update_form(olive, trip)
    tab.type(minutes_field, "40")
    ann.report_again(waiting_past(2, none, 3))
    wait(3s)
    tab.click("Save")
    places = clashing_places(tab)
    for _ in 0..3 {
      wait(3s)
      if tab.is_visible(role(:button, "Save")) { tab.click("Save") }
      expect ann.group().report != waiting_past(2, 40, 3)
    }

    expect places == ["Mine: 40 minutes past Keele", "Theirs: between Charnock Richard and Tebay"]
  })
}

test "both places are shown if the group is moved back to where it was when the form was opened" {
  play(() => {
    Roadside { trip, olive, ann, .. } = ann_reports(waiting_at(1, 3))
    tab = open_update_form(olive, trip)
    ann.report_again(waiting_at(2, 3))
    wait(3s)
    tab.type(place_field, "at Tebay")
    ann.report_again(waiting_at(1, 3))
    wait(3s)
    tab.click("Save")
    expect clashing_places(tab) == ["Mine: at Tebay", "Theirs: at Keele"]
    expect tab.is_visible("Keep mine")
  })
}

// Each kind of place, after each of two stops, so that any blend of two is a third.
fn places() -> List<Report> {
  [
    waiting_at(1, 3),
    waiting_past(1, none, 3),
    waiting_past(1, 40, 3),
    waiting_at(2, 3),
    waiting_past(2, none, 3),
    waiting_past(2, 10, 3),
  ]
}

// Touches only the fields that have to change, as a person would.
fn enter_place(tab: BrowserTab, was: Report, chosen: Report) {
  if chosen.spot != was.spot { tab.type(place_field, chosen.spot.describe(sample_plan())) }
  minutes = chosen.minutes_past.map(it => "{it}") else ""
  if chosen.spot.is_on_road and tab.value(minutes_field) != minutes {
    tab.type(minutes_field, minutes)
  }
}

// Olive raises the number too, which has to be kept whatever becomes of the place.
test "whatever places two people enter together, the one that's saved was chosen whole" {
  set_time_limit(5m)
  play(() => {
    first = copy places()[each(0..3)]
    Roadside { trip, olive, ann, .. } = ann_reports(first)
    (answer, is_behind) = each(("Keep mine", false), ("Use theirs", true), ("Keep mine", true))
    tab = olive.open_tab("/trips/{trip}")
    for mine in places() {
      for theirs in places() {
        ann.report_again(first)
        wait(3s)
        tab.click("Update place or number")
        enter_place(tab, first, mine)
        tab.type(number_field, "4")
        ann.report_again(theirs)
        if not is_behind { wait(3s) }
        tab.click("Save")
        wait(3s)

        is_clash = mine != first and theirs != first and mine != theirs
        if is_clash {
          tab.click("Save")  // That's no answer, so it saves nothing.
          expect ann.group().report == theirs
          tab.click(answer)
        }

        if tab.count(css("dialog")) > 0 { tab.click("Save") }
        expected = if mine == first or (is_clash and answer == "Use theirs") {
          theirs
        } else {
          mine
        }

        expect ann.group().report == Report { ..expected, waiting: 4 }
      }
    }
  })
}

test "a new number doesn't undo someone else's move from a leg that's been shortened" {
  play(() => {
    Roadside { trip, olive, ann, .. } = ann_reports(waiting_past(1, 40, 3))
    _ = olive.send(replanning(trip, plan => plan.stops[1].minutes = 30))
    tab = open_update_form(olive, trip)
    tab.type(number_field, "4")
    ann.report_again(waiting_past(2, none, 3))

    // The first press is stopped, to show the move.
    for _ in 0..2 {
      wait(3s)
      tab.click("Save")
    }

    expect ann.group().report == waiting_past(2, none, 4)
  })
}

// ## Moving again

test "a repaired car rejoins without those who were picked up, and frees the promised seats" {
  play(() => {
    Scene { dana, sam, .. } = dana_is_stranded()
    sam.accept(2)
    sam.confirm(2)
    sam.accept(1)
    tab = dana.open_board()
    expect tab.attribute(css(".tally"), "aria-label")
      == "2 aboard, 1 promised a seat, 1 without one"
    expect [".aboard", ".promised", ".needy"].map(kind => tab.count(css(".tally {kind}")))
      == [2, 1, 1]

    tab.click("The car is moving again")
    tab.click("Rejoin the convoy")
    expect dana.car().standing.load == seats(3, passengers: 1) and sam.car().free_seats == 1
    expect next_stop(tab) == "Tebay" and figure(tab, "Rescued") == "2"
    expect figure(tab, "Need a ride") == "0" and figure(tab, "Pickup coming") == "0"
    expect figure(tab, "At the ground") == "0 of 6"
  })
}

test "fans who are picked up while the form to rejoin is open aren't left in its numbers" {
  play(() => {
    Scene { dana, sam, .. } = dana_is_stranded()
    sam.accept(2)
    tab = dana.open_board()
    tab.click("The car is moving again")
    sam.confirm(2)
    wait(3s)
    tab.click("Rejoin the convoy")
    expect tab.has_text(css("dialog"), "changed since")
    expect tab.texts(css("dialog output")) == ["1", "3"]
  })
}

test "a car that rejoins with the numbers that it's offered counts no fan twice, and loses no seat" {
  play(() => {
    Scene { dana, sam, .. } = dana_is_stranded()
    (tab, opened_after) = (dana.open_board(), each(0..=2))
    for pickups in 0..=2 {
      if pickups == opened_after { tab.click("The car is moving again") }
      if pickups < 2 {
        sam.accept(1)
        sam.confirm(1)
        wait(3s)
      }
    }

    // The first press is stopped if a pickup came after the form was opened.
    for _ in 0..2 {
      if tab.is_visible("Rejoin the convoy") { tab.click("Rejoin the convoy") }
      wait(1s)
    }

    expect figure(tab, "At the ground") == "0 of 6" and figure(tab, "Free seats") == "4"
  })
}

// ## A screen that shows an earlier breakdown

test "an organizer whose screen shows an earlier breakdown can't end or change the next" {
  play(() => {
    Roadside { trip, olive, ann, eve, .. } = ann_reports(waiting_at(1, 4))
    tab = olive.open_tab("/trips/{trip}")
    tab.set_network(:offline)
    ann.resume(seats(0, passengers: 3))
    wait(45m)
    second = each(waiting_at(2, 4), waiting_at(1, 4), waiting_at(2, 5))
    ann.break_down(second)
    eve.accept(3)
    log = olive.send(Server.board.latest(trip))
    if each(true, false) {
      tab.click("The car is moving again")
      tab.click("Rejoin the convoy")
    } else {
      tab.click("Update place or number")
      save_number(tab, 5)
    }

    tab.set_network(:ok)
    wait(30s)
    expect figure(tab, "Need a ride") == "{second.waiting - 3}"
    expect figure(tab, "Pickup coming") == "3" and olive.send(Server.board.latest(trip)) == log
    expect tab.has_text(css("dialog"), "The breakdown that you were looking at is over")

    tab.click("OK")
    tab.click("The car is moving again")
    tab.click("Rejoin the convoy")
    expect ann.board().groups.is_empty()
  })
}

test "the server says that an earlier breakdown is over, whatever the next one's place and number" {
  play(() => {
    Roadside { olive, ann, .. } = ann_reports(waiting_at(1, 4))
    (updating, resuming) = (ann.updating(waiting_at(1, 5)), ann.resuming(seats(0)))
    ann.resume(seats(0))
    ann.break_down(each(waiting_at(1, 4), waiting_at(2, 4), waiting_at(1, 3)))
    expect olive.send(updating) fails e and e.message == earlier_breakdown
    expect olive.send(resuming) fails e and e.message == earlier_breakdown
  })
}

test "a chosen number of seats and an open confirmation start over with each later breakdown" {
  play(() => {
    Roadside { ann, eve, .. } = ann_reports(waiting_at(1, 4))
    eve.accept(1)
    tab = eve.open_board()
    for _ in 0..2 {
      tab.click("Fans to take: fewer")
      expect tab.is_visible("Pick up 1")
      tab.click("They're aboard with Eve")

      tab.set_network(:offline)
      ann.resume(seats(0, passengers: 3))
      ann.break_down(waiting_at(1, 4))
      eve.accept(1)
      tab.set_network(:ok)
      expect becomes_true(2m, () => tab.count(css("dialog")) == 0)
      expect tab.is_visible("Pick up 2")
    }
  })
}

// All that a press on a card could change.
fn record_of(driver: Driver) -> Text {
  Board { groups, cars, .. } = driver.board()
  log = driver.client.send(Server.board.latest(driver.trip))
  breakdowns = groups.map(it => (it.request, it.report, it.declined))
  "{breakdowns} {cars.map(it => it.heard_at)} {log.size}"
}

// The two breakdowns are alike in every way, so only knowing which is which can tell them apart.
test "nothing that's pressed about one breakdown changes a later one" {
  set_time_limit(2m)
  play(() => {
    Roadside { admin, trip, olive, ann, eve } = ann_reports(waiting_at(1, 4))
    raj = driver_of(admin, trip, "Raj", seats(1))
    eve.accept(2)
    wait(11m)

    // Each button on the card, and the last one in the dialog that it opens, if any.
    (client, first, last) = each<(TestClient, Text?, Text)>(
      (copy olive, "Update place or number", "Save"),
      (copy olive, "Update place or number", "No"),
      (copy olive, "The car is moving again", "Rejoin the convoy"),
      (copy olive, "They're aboard with Eve", "Confirm 2 aboard"),
      (copy olive, "Call off Eve's pickup", "Call it off"),
      (copy olive, none, "Still coming: Eve"),
      (copy raj.client, none, "Pick up 1"),
      (copy raj.client, none, "Can't help"),
    )
    tab = client.open_tab("/trips/{trip}")
    if first is some(button) { tab.click(button) }
    if last == "Save" { tab.type(number_field, "5") }
    if last == "No" { save_number(tab, 3) }

    tab.set_network(:offline)
    ann.resume(seats(0, passengers: 3))
    ann.break_down(waiting_at(1, 4))
    eve.accept(2)
    before = record_of(ann)

    // A dialog may also be left open until its screen has caught up.
    if first is none or each(true, false) { tab.click(last) }
    tab.set_network(:ok)
    expect becomes_true(2m, () => tab.is_visible("Ann is moving again."))
    for _ in 0..3 {
      wait(10s)
      if first is not none and tab.is_visible(role(:button, last)) { tab.click(last) }
    }

    expect record_of(ann) == before
  })
}
