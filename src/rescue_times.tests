// When cars will reach a group, as the people in a rescue see it. The convoy sets off at 09:30 for
// a 13:00 kickoff. Keele is 30 minutes on, and the legs after it take 45, 60 and 40.
import tasks
import test_tabs { BrowserTab, css }
import server/scenarios { TestClient, wait }
import ./board
import ./fixtures { seats, today_at, waiting_at, waiting_past }
import ./main { play }
import ./scenes { Driver, Roadside, ann_reports, driver_of, planned_trip, replanning, wait_until }
import ./screens { card, figure, missing_kickoff, reasons, taxi_for, times }

with scenarios, test_tabs

const passed = "It has probably passed them."
const you_passed = "You've probably passed them, so you're only a backup, but you can still help. Only say yes if you haven't driven past."

data PastKeele { admin: TestClient, trip: Text, sam: Driver, raj: Driver, eve: Driver }

// It's 10:30, and Sam's five are 20 minutes past Keele. Raj checked in there at 09:55 with two
// seats, and Eve at 10:23 with three.
fn sam_is_past_keele() -> PastKeele {
  (admin, trip) = planned_trip()
  sam = driver_of(admin, trip, "sam", seats(0))
  (raj, eve) = (driver_of(admin, trip, "raj", seats(2)), driver_of(admin, trip, "eve", seats(3)))
  wait_until("09:55")
  raj.check_in(1)
  wait_until("10:23")
  eve.check_in(1)
  wait_until("10:30")
  sam.break_down(waiting_past(1, 20, 5))
  PastKeele { admin, trip, sam, raj, eve }
}

test "a car that has probably passed is only a backup, and an open board follows the clock" {
  play(() => {
    PastKeele { sam, raj, .. } = sam_is_past_keele()
    tab = sam.open_board()
    expect card(tab, "sam") == ["eve: Asked for 3", "raj: Backup", taxi_for(2)]
    expect times(tab, "sam") == ["10:43 AM, 12:48 PM"]
    rajs_tab = raj.open_board()
    expect reasons(rajs_tab, "sam") == [passed, you_passed]
    expect times(rajs_tab, "sam", part: ".offer").is_empty()

    wait_until("10:55")
    expect card(tab, "sam") == ["raj: Backup", "eve: Backup", taxi_for(5)]
    expect reasons(tab, "sam") == [passed, passed] and times(tab, "sam").is_empty()

    wait_until("11:01")
    expect reasons(tab, "sam") == ["Not asked while it's quiet.", passed]
  })
}

test "a group further on asks for the seats of a car that has probably passed the first" {
  play(() => {
    PastKeele { admin, trip, raj, .. } = sam_is_past_keele()
    wait_until("10:32")
    driver_of(admin, trip, "bo", seats(0)).break_down(waiting_at(2, 4))
    tab = raj.open_board()
    expect card(tab, "sam") == ["eve: Asked for 3", "raj: Backup", taxi_for(2)]
    expect card(tab, "bo") == ["raj: Asked for 2", "eve: Backup", taxi_for(2)]
    expect reasons(tab, "sam") == [passed, you_passed]
    expect reasons(tab, "bo")
      == ["All its seats are asked for by another group.", "Can you take 2 of them?"]
    expect times(tab, "bo") == ["10:40 AM, 12:20 PM", "11:08 AM, 12:48 PM"]
    expect times(tab, "bo", part: ".offer") == ["10:40 AM, 12:20 PM"]

    wait_until("10:51")
    expect times(tab, "bo")[0] == "10:51 AM, 12:31 PM"
    expect card(tab, "bo") == ["raj: Asked for 2", "eve: Backup", taxi_for(2)]
    tab.click("Not there yet, all fine")
    expect reasons(tab, "sam") == [passed, you_passed]
  })
}

test "a car that's early at the meeting point is asked until ten minutes after the convoy leaves" {
  play(() => {
    (admin, trip) = planned_trip()
    (ann, cy) = (driver_of(admin, trip, "ann", seats(0)), driver_of(admin, trip, "cy", seats(4)))
    wait_until("09:05")
    cy.check_in(0)
    wait_until("09:20")
    ann.break_down(waiting_at(0, 2))
    tab = ann.open_board()
    expect card(tab, "ann") == ["cy: Asked for 2"]
    expect times(tab, "ann") == ["9:30 AM, 12:25 PM"]
    wait_until("09:39")
    expect card(tab, "ann") == ["cy: Asked for 2"]
    wait_until("09:41")
    expect card(tab, "ann") == ["cy: Backup", taxi_for(2)] and reasons(tab, "ann") == [passed]
  })
}

// It's 10:41. Bo's car was repaired 35 minutes past Keele a minute ago, and has two seats. Sam's
// five are 20 minutes past Keele, and Ann's two are at Keele. Returns Bo and Ann.
fn bo_is_moving_again() -> (Driver, Driver) {
  (admin, trip) = planned_trip()
  bo = driver_of(admin, trip, "bo", seats(2))
  bo.break_down(waiting_past(1, 35, 2))
  wait_until("10:40")
  bo.resume(seats(2))
  wait_until("10:41")
  driver_of(admin, trip, "sam", seats(0)).break_down(waiting_past(1, 20, 5))
  ann = driver_of(admin, trip, "ann", seats(0))
  ann.break_down(waiting_at(1, 2))
  (bo, ann)
}

test "a car that's repaired further along a group's stretch has probably passed, but may accept" {
  play(() => {
    (bo, ann) = bo_is_moving_again()
    tab = bo.open_board()
    expect tab.texts(css(".arrival")) == ["Due ~12:30 PM"]
    expect card(tab, "sam") == ["bo: Backup", taxi_for(5)]
    expect reasons(tab, "sam") == [passed, you_passed]
    expect card(tab, "ann") == [taxi_for(2)]

    expect bo.accept(1, of: ann) fails e and e.message.contains("beyond")
    expect bo.client.send(bo.still_coming(of: ann)) fails e and e.message.contains("beyond")
    tab.click("Pick up 2")
    expect tab.texts(css(".promises strong")) == ["bo is fetching 2"]
  })
}

// ## Still coming

test "a driver who is still coming is asked again, for ten minutes" {
  set_time_limit(2m)
  play(() => {
    PastKeele { admin, trip, sam, raj, eve } = sam_is_past_keele()
    wait_until("10:31")
    (tab, office) = (raj.open_board(), admin.open_tab("/trips/{trip}"))
    for other in [sam, eve] {
      expect not other.open_board().screen().contains("Still coming")
    }

    tab.click("Still coming")
    expect card(tab, "sam") == ["raj: Asked for 2", "eve: Asked for 3"]
    expect not tab.is_visible("Still coming")
    expect times(tab, "sam")[0] == "10:31 AM, 12:36 PM"

    wait_until("10:40")
    expect times(tab, "sam")[0] == "10:40 AM, 12:45 PM"
    expect card(tab, "sam") == ["raj: Asked for 2", "eve: Asked for 3"]
    wait_until("10:42")
    expect card(tab, "sam") == ["eve: Asked for 3", "raj: Backup", taxi_for(2)]
    expect not office.is_visible("Still coming: eve")
    office.click("Still coming: raj")
    expect card(office, "sam") == ["raj: Asked for 2", "eve: Asked for 3"]
  })
}

test "a driver who can't help isn't heard from, and isn't asked again if they're still coming" {
  play(() => {
    wait_until("10:00")
    Roadside { trip, ann, eve, .. } = ann_reports(waiting_past(1, 20, 3))
    log = ann.client.send(Server.board.latest(trip))
    wait_until("10:15")
    tab = eve.open_board()
    expect tab.is_visible("Eve · one stop back")
    expect tab.is_visible("Broken down between Keele and Charnock Richard")
    tab.click("Can't help")
    tab.close()

    wait_until("11:04")
    expect eve.car().status is :on_the_way
    wait_until("11:06")
    expect eve.car().status is :quiet

    reopened = eve.open_board()
    reopened.click("Still coming")
    expect eve.car().status is :on_the_way
    expect reopened.is_visible("Not being asked again: Eve.")
      and card(reopened, "Ann") == [taxi_for(3)]
    expect ann.client.send(Server.board.latest(trip)) == log
  })
}

test "nobody else answers for a driver, and nor does one who is beyond the group" {
  play(() => {
    PastKeele { admin, trip, sam, raj, eve } = sam_is_past_keele()
    for other in [copy sam, copy eve] {
      expect other.client.send(raj.still_coming()) fails e and e.kind is :forbidden
    }

    tom = driver_of(admin, trip, "tom", seats(4))
    tom.check_in(2)
    expect tom.client.send(tom.still_coming()) fails e and e.message.contains("beyond")
    eve.client.send(eve.still_coming())  // She's early.
    expect card(sam.open_board(), "sam") == ["eve: Asked for 3", "raj: Backup", taxi_for(2)]
  })
}

test "an answer that races a move isn't counted for the new place" {
  play(() => {
    PastKeele { sam, raj, .. } = sam_is_past_keele()
    (answering, moving) = (raj.still_coming(), sam.updating(waiting_at(1, 5)))
    simulate(only: [], () => {
      replies = tasks.map_index(2, i => {
        if i == 0 { raj.client.post_call(answering) } else { sam.client.post_call(moving) }
      })

      expect replies[0].status() == 200 or replies[0].contains("They've moved")
      expect replies[1].status() == 200 and sam.group().overdue == [copy raj.id]
    })
  })
}

test "a driver whose seats are all promised can say that they're still coming" {
  play(() => {
    PastKeele { admin, trip, raj, .. } = sam_is_past_keele()
    raj.accept(2)
    wait_until("10:42")
    (client, button) = each((copy raj.client, "Still coming"), (admin, "Still coming: raj"))
    client.open_tab("/trips/{trip}").click(button)
    expect raj.group().overdue.is_empty()
  })
}

// ## Making kickoff

test "a promise shows its times, and stands when it's overdue" {
  play(() => {
    PastKeele { sam, raj, .. } = sam_is_past_keele()
    wait_until("10:31")
    raj.accept(2)
    tab = sam.open_board()
    expect times(tab, "sam", part: ".promises") == ["10:31 AM, 12:36 PM"]
    expect not tab.is_visible("Overdue")

    wait_until("10:42")
    expect times(tab, "sam", part: ".promises") == ["10:42 AM, 12:47 PM"]
    expect tab.texts(css(".promises .badge")) == ["Overdue"]
    expect figure(tab, "Need a ride") == "3" and figure(tab, "Pickup coming") == "2"

    wait_until("10:45")
    tab.click("They're aboard with raj")
    tab.click("Confirm 2 aboard")
    expect tab.texts(css(".car", showing: "raj")) == ["raj 4 aboard · no free seats Due ~12:50 PM"]
  })
}

test "a car that has probably passed keeps its promise's times, until it goes quiet" {
  play(() => {
    PastKeele { sam, raj, .. } = sam_is_past_keele()
    raj.accept(1)
    wait_until("10:56")
    tab = sam.open_board()
    expect card(tab, "sam") == ["raj: Backup", "eve: Backup", taxi_for(4)]
    expect times(tab, "sam").is_empty()
    expect times(tab, "sam", part: ".promises") == ["10:56 AM, 1:01 PM, after kickoff"]
    expect tab.is_visible(missing_kickoff(1))

    wait_until("11:36")
    expect tab.texts(css(".promises .badge")) == ["Gone quiet", "Overdue"]
    expect tab.count(css(".times")) == 0 and not tab.is_visible(missing_kickoff(1))
  })
}

test "a late car is still asked, and the card counts who would miss kickoff in it" {
  play(() => {
    (admin, trip) = planned_trip()
    (di, cy) = (driver_of(admin, trip, "di", seats(4)), driver_of(admin, trip, "cy", seats(2)))
    wait_until("10:20")
    di.check_in(0)
    wait_until("10:30")
    cy.check_in(1)
    _ = driver_of(admin, trip, "flo", seats(1))
    wait_until("10:35")
    driver_of(admin, trip, "ann", seats(0)).break_down(waiting_at(3, 7))

    (tab, late) = (di.open_board(), "12:35 PM, 1:15 PM, after kickoff")
    expect card(tab, "ann") == ["cy: Asked for 2", "di: Asked for 4", "flo: Asked for 1"]
    expect times(tab, "ann") == ["12:15 PM, 12:55 PM", late]
    expect times(tab, "ann", part: ".offer") == [late]
    expect tab.is_visible(missing_kickoff(4)) and tab.is_visible("in 2 hours 25 minutes")

    tab.click("Fans to take: fewer")
    tab.click("Pick up 3")
    expect times(tab, "ann", part: ".promises") == [late] and tab.is_visible(missing_kickoff(4))
  })
}

test "the times follow a group's minutes and the plan" {
  play(() => {
    (admin, trip) = planned_trip()
    (sam, eve) = (driver_of(admin, trip, "sam", seats(0)), driver_of(admin, trip, "eve", seats(3)))
    wait_until("10:23")
    eve.check_in(1)
    wait_until("10:30")
    sam.break_down(waiting_past(1, none, 5))
    tab = eve.open_board()
    expect times(tab, "sam") == ["10:45 AM, 12:48 PM"]

    sam.report_again(waiting_past(1, 40, 5))
    _ = admin.send(replanning(trip, plan => plan.stops[1].minutes = 30))
    wait(3s)
    expect times(tab, "sam") == ["10:53 AM, 12:33 PM"]

    tab.click("Can't help")
    sam.report_again(waiting_past(1, 25, 5))
    wait(3s)
    expect card(tab, "sam") == [taxi_for(5)]
    expect times(tab, "sam", part: ".offer") == ["10:48 AM, 12:33 PM"]
  })
}

test "a past trip shows no times, even for a car that was heard from just before it ended" {
  play(() => {
    PastKeele { sam, raj, .. } = sam_is_past_keele()
    wait(today_at("13:00") + 11h + 45m - Clock.now())
    raj.accept(1)
    tab = sam.open_board()
    wait(14m)
    expect tab.count(css(".times")) == 1
      and tab.is_visible("Overdue")
      and tab.is_visible(missing_kickoff(1))
    wait(2m)
    expect tab.is_visible("raj is fetching 1") and tab.count(css(".times")) == 0
    expect not tab.is_visible("Overdue") and not tab.is_visible(missing_kickoff(1))
  })
}

// ## Two cars from the same stop

// It's 10:51, and Sam's three are at Tebay. Al checked in at Keele at 10:00, and was repaired five
// minutes past it at 10:50. Bea checked in there at this time. Returns Sam's board.
fn al_and_bea(checked_in: Str, is_repaired: Bool = false) -> BrowserTab {
  (admin, trip) = planned_trip()
  (al, bea) = (driver_of(admin, trip, "al", seats(3)), driver_of(admin, trip, "bea", seats(3)))
  sam = driver_of(admin, trip, "sam", seats(0))
  wait_until("10:00")
  al.check_in(1)
  al.break_down(waiting_past(1, 5, 2))
  if checked_in != "10:00" { wait_until(checked_in) }
  bea.check_in(1)
  if checked_in != "10:50" { wait_until("10:50") }
  al.resume(seats(3))
  wait_until("10:51")
  if is_repaired {
    bea.break_down(waiting_past(1, 40, 2))
    bea.resume(seats(3))
  }

  sam.break_down(waiting_at(3, 3))
  sam.open_board()
}

const als_times = "12:30 PM, 1:10 PM, after kickoff"

test "of two cars from one stop, the one that should be there sooner is asked" {
  play(() => {
    (checked_in, is_repaired, beas_times) =
      each(("10:20", false, "12:05 PM, 12:45 PM"), ("10:00", true, "11:56 AM, 12:36 PM"))
    tab = al_and_bea(checked_in, is_repaired)
    expect card(tab, "sam") == ["bea: Asked for 3", "al: Backup"]
    expect times(tab, "sam") == [beas_times, als_times] and not tab.screen().contains("taxi")
  })
}

test "if both would miss kickoff, the sooner is still asked, and the card says so" {
  play(() => {
    tab = al_and_bea("10:50")
    expect card(tab, "sam") == ["al: Asked for 3", "bea: Backup"]
      and tab.is_visible(missing_kickoff(3))
    expect times(tab, "sam") == [als_times, "12:35 PM, 1:15 PM, after kickoff"]
  })
}
