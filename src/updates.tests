// Changing a breakdown while others act on it too, or from a screen that's behind.
import tasks
import test_tabs { BrowserTab, becomes_true, css, role }
import server/scenarios { TestClient, wait }
import ../share/breakdown { Report, earlier_breakdown }
import ./board { Board }
import ./fixtures { sample_plan, seats, waiting_at, waiting_past }
import ./main { play }
import ./people { invited }
import ./scenes { Driver, driver_of, planned_trip, replanning }
import ./screens {
  card, clashing_places, directions_field, figure, headlines, minutes_field, newest, number_field,
  open_update_form, place_field, question, save_number,
}

with scenarios, test_tabs

// Olive is an organizer.
data Roadside { admin: TestClient, trip: Text, olive: TestClient, ann: Driver, eve: Driver }

// Ann has broken down, and Eve has checked in at Keele with three empty seats.
fn ann_reports(report: Report) -> Roadside {
  (admin, trip) = planned_trip()
  ann = driver_of(admin, trip, "Ann", seats(0, passengers: 3))
  eve = driver_of(admin, trip, "Eve", seats(3))
  eve.check_in(1)
  ann.break_down(report)
  Roadside { admin, trip, olive: invited("Olive", :organizer).0, ann, eve }
}

// ## A lower number

test "fans who leave in a promised car are only taken off once" {
  play(() => {
    Roadside { trip, ann, eve, .. } = ann_reports(waiting_at(1, 4))
    eve.accept(2)
    tab = open_update_form(ann.client, trip)
    log = newest(tab, 1)
    tab.type(directions_field, "By the duck pond")
    save_number(tab, 2)
    expect question(tab) == "That's 2 fewer. Did any of them leave in Eve's car?"
    tab.click("Yes")
    expect tab.has_text(css("dialog"), "Press “They're aboard”")
    tab.click("OK")
    wait(3s)
    expect ann.group().report == waiting_at(1, 4) and newest(tab, 1) == log

    eve.confirm(2)
    wait(3s)
    expect headlines(tab) == ["2 still need a ride"] and figure(tab, "Rescued") == "2"
  })
}

test "a lower number is saved once its driver or an organizer says that they left another way" {
  play(() => {
    Roadside { trip, olive, ann, eve, .. } = ann_reports(waiting_at(1, 4))
    eve.accept(2)
    tab = open_update_form(each(copy ann.client, olive), trip)
    save_number(tab, 1)
    expect tab.has_text(css("dialog"), "Cars are already coming for 2") and question(tab) == ""

    save_number(tab, 2)
    for _ in 0..2 { tab.press_in(number_field, "enter") }
    expect question(tab).contains("Eve's car") and ann.group().report.waiting == 4
    tab.click("No")
    expect tab.count(css("dialog")) == 0
    wait(3s)
    expect headlines(tab) == ["2 waiting for pickup"]
    eve.confirm(2)
    wait(3s)
    expect headlines(tab) == ["Nobody is waiting"]
  })
}

test "nothing is asked about a higher number, a place, directions or a group with no promise" {
  play(() => {
    Roadside { admin, trip, ann, eve, .. } = ann_reports(waiting_at(1, 4))
    (field, typed, saved) = each(
      (number_field, "5", waiting_at(1, 5)),
      (place_field, "at Tebay", waiting_at(3, 4)),
      (directions_field, "Gate", Report { ..waiting_at(1, 4), directions: "Gate" }),
      (number_field, "2", waiting_at(1, 2)),
    )
    if saved.waiting >= 4 {
      eve.accept(2)
    } else {
      bo = driver_of(admin, trip, "Bo", seats(0))
      bo.break_down(waiting_at(2, 2))
      eve.accept(2, of: bo)
    }

    tab = open_update_form(ann.client, trip)
    tab.type(field, typed)
    tab.click("Save")
    expect tab.count(css("dialog")) == 0 and ann.group().report == saved
  })
}

test "a lower number waits for an answer about a new promise, even one that the screen hadn't shown" {
  play(() => {
    Roadside { trip, ann, eve, .. } = ann_reports(waiting_at(1, 4))
    tab = open_update_form(ann.client, trip)
    is_behind = each(false, true)
    if is_behind { tab.set_network(:offline) }
    eve.accept(2)
    wait(3s)
    save_number(tab, 2)
    expect tab.is_visible("Eve is fetching 2") != is_behind
    tab.set_network(:ok)
    wait(10s)
    expect question(tab).contains("Eve's car") and ann.group().report.waiting == 4
    tab.click("No")
    wait(3s)
    expect headlines(tab) == ["2 waiting for pickup"]
  })
}

test "an answer doesn't cover a car that the question didn't name" {
  play(() => {
    Roadside { admin, trip, ann, eve, .. } = ann_reports(waiting_at(1, 4))
    eve.accept(1)
    tab = open_update_form(ann.client, trip)
    save_number(tab, 2)
    tab.set_network(each(:ok, :offline))
    driver_of(admin, trip, "Raj", seats(1)).accept(1)
    wait(3s)
    tab.click("No")
    tab.set_network(:ok)
    wait(10s)
    expect question(tab) == "That's 2 fewer. Did any of them leave in Eve's car or Raj's car?"
    expect ann.group().report.waiting == 4
    tab.click("No")
    wait(3s)
    expect headlines(tab) == ["2 waiting for pickup"]
  })
}

test "a lower number that races a confirmation doesn't take the same fans off again" {
  play(() => {
    Roadside { ann, eve, .. } = ann_reports(waiting_at(1, 4))
    eve.accept(2)
    (lowering, confirming) = (ann.updating(waiting_at(1, 2)), eve.confirming(2))
    simulate(only: [], () => {
      _ = tasks.map_index(2, i => {
        if i == 0 { ann.client.post_call(lowering) } else { eve.client.post_call(confirming) }
      })

      expect ann.group().report.waiting == 2 and ann.board().totals.rescued == 2
    })
  })
}

// ## A screen that shows an earlier breakdown

test "an organizer whose screen shows an earlier breakdown can't end or change the next" {
  play(() => {
    Roadside { trip, olive, ann, eve, .. } = ann_reports(waiting_at(1, 4))
    tab = olive.open_tab("/trips/{trip}")
    tab.set_network(:offline)
    ann.resume(seats(0, passengers: 3))
    wait(45m)
    second = each(waiting_at(2, 4), waiting_at(1, 4), waiting_at(2, 5))
    ann.break_down(second)
    eve.accept(3)
    log = olive.send(Server.board.latest(trip))
    if each(true, false) {
      tab.click("The car is moving again")
      tab.click("Rejoin the convoy")
    } else {
      tab.click("Update place or number")
      save_number(tab, 5)
    }

    tab.set_network(:ok)
    wait(30s)
    expect figure(tab, "Need a ride") == "{second.waiting - 3}"
    expect figure(tab, "Pickup coming") == "3" and olive.send(Server.board.latest(trip)) == log
    expect tab.has_text(css("dialog"), "The breakdown that you were looking at is over")

    tab.click("OK")
    tab.click("The car is moving again")
    tab.click("Rejoin the convoy")
    expect ann.board().groups.is_empty()
  })
}

test "the server says that an earlier breakdown is over, whatever the next one's place and number" {
  play(() => {
    Roadside { olive, ann, .. } = ann_reports(waiting_at(1, 4))
    (updating, resuming) = (ann.updating(waiting_at(1, 5)), ann.resuming(seats(0)))
    ann.resume(seats(0))
    ann.break_down(each(waiting_at(1, 4), waiting_at(2, 4), waiting_at(1, 3)))
    expect olive.send(updating) fails e and e.message == earlier_breakdown
    expect olive.send(resuming) fails e and e.message == earlier_breakdown
  })
}

// All that a press on a card could change.
fn record_of(driver: Driver) -> Text {
  Board { groups, cars, .. } = driver.board()
  log = driver.client.send(Server.board.latest(driver.trip))
  breakdowns = groups.map(it => (it.request, it.report, it.declined))
  "{breakdowns} {cars.map(it => it.heard_at)} {log.size}"
}

// The two breakdowns are alike in every way, so only knowing which is which can tell them apart.
test "nothing that's pressed about one breakdown changes a later one" {
  set_time_limit(2m)
  play(() => {
    Roadside { admin, trip, olive, ann, eve } = ann_reports(waiting_at(1, 4))
    raj = driver_of(admin, trip, "Raj", seats(1))
    eve.accept(2)
    wait(11m)

    // Each button on the card, and the last one in the dialog that it opens, if any.
    (client, first, last) = each<(TestClient, Text?, Text)>(
      (copy olive, "Update place or number", "Save"),
      (copy olive, "Update place or number", "No"),
      (copy olive, "The car is moving again", "Rejoin the convoy"),
      (copy olive, "They're aboard with Eve", "Confirm 2 aboard"),
      (copy olive, "Call off Eve's pickup", "Call it off"),
      (copy olive, none, "Still coming: Eve"),
      (copy raj.client, none, "Pick up 1"),
      (copy raj.client, none, "Can't help"),
    )
    tab = client.open_tab("/trips/{trip}")
    if first is some(button) { tab.click(button) }
    if last == "Save" { tab.type(number_field, "5") }
    if last == "No" { save_number(tab, 3) }

    tab.set_network(:offline)
    ann.resume(seats(0, passengers: 3))
    ann.break_down(waiting_at(1, 4))
    eve.accept(2)
    before = record_of(ann)

    // A dialog may also be left open until its screen has caught up.
    if first is none or each(true, false) { tab.click(last) }
    tab.set_network(:ok)
    expect becomes_true(2m, () => tab.is_visible("Ann is moving again."))
    for _ in 0..3 {
      wait(10s)
      if first is not none and tab.is_visible(role(:button, last)) { tab.click(last) }
    }

    expect record_of(ann) == before
  })
}

// ## Two people who change the place

test "an organizer who moves a group as its driver does is shown both places, and chooses" {
  play(() => {
    Roadside { admin, trip, olive, ann, .. } = ann_reports(waiting_at(1, 3))
    driver_of(admin, trip, "Raj", seats(3)).check_in(2)
    tab = open_update_form(olive, trip)
    tab.type(place_field, "at Charnock Richard")
    ann.report_again(waiting_past(1, 40, 3))
    wait(3s)
    tab.click("Save")
    expect clashing_places(tab) == ["Mine: at Charnock Richard", "Theirs: 40 minutes past Keele"]

    (answer, saved, asked) = each(
      ("Keep mine", waiting_at(2, 3), "Raj: Asked for 3, Eve: Backup"),
      ("Use theirs", waiting_past(1, 40, 3), "Eve: Asked for 3"),
    )
    tab.click(answer)
    tab.click("Save")
    expect tab.count(css("dialog")) == 0 and ann.group().report == saved
    expect card(tab, "Ann").join(", ") == asked
  })
}

test "minutes that are typed for one stretch of road are never saved for another" {
  play(() => {
    Roadside { trip, olive, ann, .. } = ann_reports(waiting_past(1, none, 3))
    tab = open_update_form(olive, trip)
    tab.type(minutes_field, "40")
    ann.report_again(waiting_past(2, none, 3))
    wait(3s)
    tab.click("Save")
    places = clashing_places(tab)
    for _ in 0..3 {
      wait(3s)
      if tab.is_visible(role(:button, "Save")) { tab.click("Save") }
      expect ann.group().report != waiting_past(2, 40, 3)
    }

    expect places == ["Mine: 40 minutes past Keele", "Theirs: between Charnock Richard and Tebay"]
  })
}

test "both places are shown if the group is moved back to where it was when the form was opened" {
  play(() => {
    Roadside { trip, olive, ann, .. } = ann_reports(waiting_at(1, 3))
    tab = open_update_form(olive, trip)
    ann.report_again(waiting_at(2, 3))
    wait(3s)
    tab.type(place_field, "at Tebay")
    ann.report_again(waiting_at(1, 3))
    wait(3s)
    tab.click("Save")
    expect clashing_places(tab) == ["Mine: at Tebay", "Theirs: at Keele"]
    expect tab.is_visible("Keep mine")
  })
}

// Each kind of place, after each of two stops, so that any blend of two is a third.
fn places() -> List<Report> {
  [
    waiting_at(1, 3),
    waiting_past(1, none, 3),
    waiting_past(1, 40, 3),
    waiting_at(2, 3),
    waiting_past(2, none, 3),
    waiting_past(2, 10, 3),
  ]
}

// Touches only the fields that have to change, as a person would.
fn enter_place(tab: BrowserTab, was: Report, chosen: Report) {
  if chosen.spot != was.spot { tab.type(place_field, chosen.spot.describe(sample_plan())) }
  minutes = chosen.minutes_past.map(it => "{it}") else ""
  if chosen.spot.is_on_road and tab.value(minutes_field) != minutes {
    tab.type(minutes_field, minutes)
  }
}

// Olive raises the number too, which has to be kept whatever becomes of the place.
test "whatever places two people enter together, the one that's saved was chosen whole" {
  set_time_limit(5m)
  play(() => {
    first = copy places()[each(0..3)]
    Roadside { trip, olive, ann, .. } = ann_reports(first)
    (answer, is_behind) = each(("Keep mine", false), ("Use theirs", true), ("Keep mine", true))
    tab = olive.open_tab("/trips/{trip}")
    for mine in places() {
      for theirs in places() {
        ann.report_again(first)
        wait(3s)
        tab.click("Update place or number")
        enter_place(tab, first, mine)
        tab.type(number_field, "4")
        ann.report_again(theirs)
        if not is_behind { wait(3s) }
        tab.click("Save")
        wait(3s)

        is_clash = mine != first and theirs != first and mine != theirs
        if is_clash {
          tab.click("Save")  // That's no answer, so it saves nothing.
          expect ann.group().report == theirs
          tab.click(answer)
        }

        if tab.count(css("dialog")) > 0 { tab.click("Save") }
        expected = if mine == first or (is_clash and answer == "Use theirs") {
          theirs
        } else {
          mine
        }

        expect ann.group().report == Report { ..expected, waiting: 4 }
      }
    }
  })
}

test "a new number doesn't undo someone else's move from a leg that's been shortened" {
  play(() => {
    Roadside { trip, olive, ann, .. } = ann_reports(waiting_past(1, 40, 3))
    _ = olive.send(replanning(trip, plan => plan.stops[1].minutes = 30))
    tab = open_update_form(olive, trip)
    tab.type(number_field, "4")
    ann.report_again(waiting_past(2, none, 3))

    // The first press is stopped, to show the move.
    for _ in 0..2 {
      wait(3s)
      tab.click("Save")
    }

    expect ann.group().report == waiting_past(2, none, 4)
  })
}
