// When cars will reach a group, as the people in a rescue see it. The convoy sets off at 09:30 for
// a 13:00 kickoff. Keele is 30 minutes on, and the legs after it take 45, 60 and 40.
import calls { Edit, Seen }
import tasks
import test_tabs { css }
import server/scenarios { TestClient, wait }
import ./breakdowns
import ./cars { Driver, driver_of }
import ./fixtures { sample_plan, seats, today_at, waiting_at, waiting_past }
import ./groups { card, reasons, taxi_for }
import ./main { play }
import ./pickups
import ./travelers { planned_trip }

with scenarios, test_tabs

fn wait_until(clock: Str) { wait(today_at(clock) - Clock.now()) }

const passed = "It has probably passed them."
const you_passed = "You've probably passed them, so you're only a backup, but you can still help. Only say yes if you haven't driven past."

data PastKeele { admin: TestClient, trip: Text, sam: Driver, raj: Driver, eve: Driver }

// It's 10:30, and Sam's five are 20 minutes past Keele. Raj checked in there at 09:55 with two
// seats, and Eve at 10:23 with three.
fn sam_is_past_keele() -> PastKeele {
  (admin, trip) = planned_trip()
  sam = driver_of(admin, trip, "sam", seats(0))
  (raj, eve) = (driver_of(admin, trip, "raj", seats(2)), driver_of(admin, trip, "eve", seats(3)))
  wait_until("09:55")
  raj.check_in(1)
  wait_until("10:23")
  eve.check_in(1)
  wait_until("10:30")
  sam.break_down(waiting_past(1, 20, 5))
  PastKeele { admin, trip, sam, raj, eve }
}

test "a car that has probably passed is only a backup, and an open board follows the clock" {
  play(() => {
    PastKeele { sam, raj, .. } = sam_is_past_keele()
    tab = sam.open_board()
    expect card(tab, "sam") == ["eve: Asked for 3", "raj: Backup", taxi_for(2)]
    expect reasons(raj.open_board(), "sam") == [passed, you_passed]

    wait_until("10:55")
    expect card(tab, "sam") == ["raj: Backup", "eve: Backup", taxi_for(5)]
    expect reasons(tab, "sam") == [passed, passed]

    wait_until("11:01")
    expect reasons(tab, "sam") == ["Not asked while it's quiet.", passed]
  })
}

test "a group further on asks for the seats of a car that has probably passed the first" {
  play(() => {
    PastKeele { admin, trip, raj, .. } = sam_is_past_keele()
    wait_until("10:32")
    driver_of(admin, trip, "bo", seats(0)).break_down(waiting_at(2, 4))
    tab = raj.open_board()
    expect card(tab, "sam") == ["eve: Asked for 3", "raj: Backup", taxi_for(2)]
    expect card(tab, "bo") == ["raj: Asked for 2", "eve: Backup", taxi_for(2)]
    expect reasons(tab, "sam") == [passed, you_passed]
    expect reasons(tab, "bo")
      == ["All its seats are asked for by another group.", "Can you take 2 of them?"]

    wait_until("10:51")
    expect card(tab, "bo") == ["raj: Asked for 2", "eve: Backup", taxi_for(2)]
    tab.click("Not there yet, all fine")
    expect reasons(tab, "sam") == [passed, you_passed]
  })
}

test "a car that's early at the meeting point is asked until ten minutes after the convoy leaves" {
  play(() => {
    (admin, trip) = planned_trip()
    (ann, cy) = (driver_of(admin, trip, "ann", seats(0)), driver_of(admin, trip, "cy", seats(4)))
    wait_until("09:05")
    cy.check_in(0)
    wait_until("09:20")
    ann.break_down(waiting_at(0, 2))
    tab = ann.open_board()
    expect card(tab, "ann") == ["cy: Asked for 2"]
    wait_until("09:39")
    expect card(tab, "ann") == ["cy: Asked for 2"]
    wait_until("09:41")
    expect card(tab, "ann") == ["cy: Backup", taxi_for(2)] and reasons(tab, "ann") == [passed]
  })
}

// It's 10:41. Bo's car was repaired 35 minutes past Keele a minute ago, and has two seats. Sam's
// five are 20 minutes past Keele, and Ann's two are at Keele. Returns Bo.
fn bo_is_moving_again() -> Driver {
  (admin, trip) = planned_trip()
  bo = driver_of(admin, trip, "bo", seats(2))
  bo.break_down(waiting_past(1, 35, 2))
  wait_until("10:40")
  bo.client.send(Server.breakdowns.resume(trip, bo.id, Seen.of(2), seats(2)))
  wait_until("10:41")
  driver_of(admin, trip, "sam", seats(0)).break_down(waiting_past(1, 20, 5))
  driver_of(admin, trip, "ann", seats(0)).break_down(waiting_at(1, 2))
  bo
}

test "a car that's repaired further along a group's stretch has probably passed, but may accept" {
  play(() => {
    bo = bo_is_moving_again()
    tab = bo.open_board()
    expect tab.texts(css(".arrival")) == ["Due ~12:30 PM"]
    expect card(tab, "sam") == ["bo: Backup", taxi_for(5)]
    expect reasons(tab, "sam") == [passed, you_passed]
    expect card(tab, "ann") == [taxi_for(2)]

    anns = Seen.of(bo.board().groups[1].request)
    expect bo.client.send(Server.pickups.accept(bo.trip, anns, 1)) fails e
      and e.message.contains("beyond")
    expect bo.client.send(Server.pickups.still_coming(bo.trip, bo.id, anns)) fails e
      and e.message.contains("beyond")
    tab.click("Pick up 2")
    expect tab.texts(css(".promises strong")) == ["bo is fetching 2"]
  })
}

// ## Still coming

test "a driver who is still coming is asked again, for ten minutes" {
  play(() => {
    PastKeele { admin, trip, sam, raj, eve } = sam_is_past_keele()
    wait_until("10:31")
    (tab, office) = (raj.open_board(), admin.open_tab("/trips/{trip}"))
    for other in [sam, eve] {
      expect not other.open_board().screen().contains("Still coming")
    }

    tab.click("Still coming")
    expect card(tab, "sam") == ["raj: Asked for 2", "eve: Asked for 3"]
    expect not tab.is_visible("Still coming")

    wait_until("10:40")
    expect card(tab, "sam") == ["raj: Asked for 2", "eve: Asked for 3"]
    wait_until("10:42")
    expect card(tab, "sam") == ["eve: Asked for 3", "raj: Backup", taxi_for(2)]
    expect not office.is_visible("Still coming: eve")
    office.click("Still coming: raj")
    expect card(office, "sam") == ["raj: Asked for 2", "eve: Asked for 3"]
  })
}

test "nobody else answers for a driver, and nor does one who is beyond the group" {
  play(() => {
    PastKeele { admin, trip, sam, raj, eve } = sam_is_past_keele()
    for other in [copy sam, copy eve] {
      expect other.client.send(raj.still_coming()) fails e and e.kind is :forbidden
    }

    tom = driver_of(admin, trip, "tom", seats(4))
    tom.check_in(2)
    expect tom.client.send(tom.still_coming()) fails e and e.message.contains("beyond")
    eve.client.send(eve.still_coming())  // She's early.
    expect card(sam.open_board(), "sam") == ["eve: Asked for 3", "raj: Backup", taxi_for(2)]
  })
}

test "an answer that races a move isn't counted for the new place" {
  play(() => {
    PastKeele { trip, sam, raj, .. } = sam_is_past_keele()
    (answering, route) = (raj.still_coming(), Seen.of(sample_plan().stop_ids()))
    moving =
      Server.breakdowns.update(trip, sam.id, route, Edit.of(sam.group().report, waiting_at(1, 5)))
    simulate(only: [], () => {
      replies = tasks.map_index(2, i => {
        if i == 0 { raj.client.post_call(answering) } else { sam.client.post_call(moving) }
      })

      expect replies[0].status() == 200 or replies[0].contains("They've moved")
      expect replies[1].status() == 200 and sam.group().overdue == [copy raj.id]
    })
  })
}

test "a driver whose seats are all promised can say that they're still coming" {
  play(() => {
    PastKeele { admin, trip, raj, .. } = sam_is_past_keele()
    raj.accept(2)
    wait_until("10:42")
    (client, button) = each((copy raj.client, "Still coming"), (admin, "Still coming: raj"))
    client.open_tab("/trips/{trip}").click(button)
    expect raj.group().overdue.is_empty()
  })
}
