// A rescue, as the people in it see it on their pages.
import test_tabs { becomes_true, css }
import server/scenarios { wait }
import ../share/car { Details }
import ./cars
import ./fixtures { seats, waiting_at }
import ./main { play }
import ./people
import ./scenes {
  Driver, Roadside, Scene, ann_reports, dana_is_stranded, driver_of, link_code, planned_trip,
  wait_until,
}
import ./screens { card, figure, headlines, newest, number_field, reasons, taxi_for }
import ./travelers

with scenarios, test_tabs

test "cars that haven't passed are listed nearest first, and a backup moves up" {
  play(() => {
    Scene { admin, trip, dana, .. } = dana_is_stranded()
    _ = driver_of(admin, trip, "lee", seats(2))
    (raj, kim) = (driver_of(admin, trip, "raj", seats(1)), driver_of(admin, trip, "kim", seats(5)))
    raj.check_in(2)
    kim.check_in(3)
    tab = dana.open_board()
    expect tab.texts(css(".proposals li")) == [
      "raj · at the same stop Checked in at Charnock Richard, 9:00 AM · 1 free seat With the group ~9:00 AM, at the ground ~10:40 AM Asked for 1",
      "sam · 45m back Checked in at Keele, 9:00 AM · 3 free seats With the group ~9:45 AM, at the ground ~11:25 AM Asked for 3",
      "lee · not set off No check-in yet · 2 free seats Nearer cars are enough. Backup",
    ]
    expect kim.open_board().count(css(".offer")) == 0 and tab.count(css(".offer")) == 0

    rajs_tab = raj.open_board()
    rajs_tab.click("Can't help")
    expect rajs_tab.texts(css(".offer p")) == [
      "You aren't being asked, but you can still help. Only say yes if you haven't driven past.",
    ]
    expect rajs_tab.texts(css(".proposals .badge")) == ["Asked for 3", "Asked for 1"]
    expect rajs_tab.is_visible("Not being asked again: raj.")
    expect rajs_tab.count(css(".alert.warning")) == 0
  })
}

test "fans go from needing a ride to promised, and are rescued only once they're aboard" {
  play(() => {
    Scene { dana, sam, .. } = dana_is_stranded()
    (roadside, tab) = (dana.open_board(), sam.open_board())
    expect tab.is_visible("Can you take 3 of them?")
    expect tab.has_text(css(".alert.warning"), "No seat is being offered for 1 of them.")
    expect tab.is_disabled("Fans to take: more")
    tab.click("Pick up 3")
    labels = ["Need a ride", "Pickup coming", "Rescued", "Free seats"]
    expect labels.map(label => figure(tab, label)) == ["1", "3", "0", "0"]

    tab.type("Which stop are you at?", "Tebay")
    tab.click("Check in")
    expect tab.has_text(css(".car-panel"), "First confirm that they're aboard, or call it off.")

    wait(2s)
    expect roadside.texts(css(".promises strong")) == ["sam is fetching 3"]
    roadside.click("They're aboard with sam")
    roadside.click("Fans aboard: fewer")
    roadside.click("Confirm 2 aboard")
    expect labels.map(label => figure(roadside, label)) == ["2", "0", "2", "1"]
    expect roadside.texts(css(".rescues strong")) == ["2 with sam"]
    expect figure(roadside, "At the ground") == "0 of 6"

    // Sam's form has to start from the new numbers, or the two seats would be on offer again.
    expect becomes_true(3s, () => tab.texts(css(".car-panel output")) == ["3", "1"])
    expect tab.is_visible("Pick up 1")
  })
}

test "of two drivers who press together, the second is told how many are left" {
  play(() => {
    Scene { admin, trip, sam, .. } = dana_is_stranded()
    raj = driver_of(admin, trip, "raj", seats(3))
    (first, second) = (sam.open_board(), raj.open_board())
    expect second.is_visible("Can you take 1 of them?")
    second.click("Fans to take: more")
    second.set_network(:late_request(1500ms))
    second.click("Pick up 2")
    first.click("Pick up 3")
    expect becomes_true(5s, () => second.has_text(css("body"), "You can take 1 at most."))

    wait(1s)
    second.click("Pick up 1")
    expect headlines(second) == ["4 waiting for pickup"]
    expect second.texts(css(".promises strong")) == ["sam is fetching 3", "raj is fetching 1"]
    expect not second.is_visible("They're aboard with sam")
  })
}

test "a group sees that its ride has gone quiet, and calls it off" {
  play(() => {
    Scene { dana, sam, .. } = dana_is_stranded()
    sam.accept(3)
    wait(96m)  // The convoy sets off in 30 minutes, and Sam's next leg takes 45.
    tab = dana.open_board()
    expect tab.texts(css(".promises .badge")) == ["Gone quiet", "Overdue"]
    tab.click("Call off sam's pickup")
    tab.click("Call it off")
    expect headlines(tab) == ["4 still need a ride"]
    expect tab.has_text(css(".alert.warning"), "for 4 of them") and sam.car().free_seats == 3
  })
}

test "a driver who is disabled keeps their promise, and is asked until their car goes quiet" {
  play(() => {
    wait_until("10:00")
    Roadside { admin, ann, eve, .. } = ann_reports(waiting_at(2, 4))
    eve.accept(2)
    admin.send(Server.people.set_disabled(eve.id, true))
    tab = ann.open_board()
    expect tab.is_visible("Eve is fetching 2")
    expect card(tab, "Ann") == ["Eve: Asked for 1", taxi_for(1)]
    tab.close()

    wait_until("11:06")
    reopened = ann.open_board()
    expect reopened.texts(css(".promises .badge")) == ["Gone quiet", "Overdue"]
    expect card(reopened, "Ann") == ["Eve: Backup", taxi_for(2)]
    expect figure(reopened, "Pickup coming") == "2"
  })
}

test "a driver can lower their empty seats to those that they've promised, and is then not listed" {
  play(() => {
    Roadside { eve, .. } = ann_reports(waiting_at(2, 4))
    eve.accept(2)
    tab = eve.open_board()
    log = newest(tab, 1)
    expect tab.is_visible("Including 2 promised") and tab.is_visible("Not there yet, all fine")
    tab.click("Empty seats: fewer")
    expect tab.is_disabled("Empty seats: fewer") and not tab.is_visible("Not there yet, all fine")
    tab.click("Just update the numbers")
    expect eve.car().standing.position == 1 and eve.car().standing.load == seats(2)
    expect card(tab, "Ann") == [taxi_for(2)] and newest(tab, 1) == log
  })
}

test "when a rescuer breaks down, both groups need a ride, and the total has them all" {
  play(() => {
    Scene { admin, trip, dana, sam } = dana_is_stranded()
    driver_of(admin, trip, "raj", seats(1)).check_in(0)
    sam.accept(3)
    wait(1s)
    sam.break_down(waiting_at(1, 2, is_on_road: true))
    tab = dana.open_board()
    expect headlines(tab) == ["4 still need a ride", "2 still need a ride"]
    expect tab.texts(css(".proposals strong")) == ["raj · 1h 15m back", "raj · over 30m back"]
    expect figure(tab, "Need a ride") == "6"
  })
}

test "fans whose rescuer breaks down too are rescued twice, but expected at the ground once" {
  play(() => {
    Roadside { admin, trip, eve, .. } = ann_reports(waiting_at(1, 2))
    raj = driver_of(admin, trip, "Raj", seats(4))
    raj.check_in(1)
    eve.accept(2)
    eve.confirm(2)
    tab = eve.open_board()
    tab.click("Report a breakdown")
    expect tab.value(number_field) == "4"
    tab.click("Find us seats")

    raj.accept(4, of: eve)
    raj.client.send(raj.confirming(4, of: eve))
    wait(3s)
    expect ["Rescued", "Need a ride", "At the ground"].map(label => figure(tab, label))
      == ["6", "0", "0 of 6"]
  })
}

test "a group that's all aboard stays on the board, apart from another that's waiting" {
  play(() => {
    Scene { admin, trip, dana, sam } = dana_is_stranded()
    raj = driver_of(admin, trip, "raj", seats(6))
    raj.accept(4)
    admin.send(raj.confirming(4))
    sam.break_down(waiting_at(3, 2))
    raj.accept(1)

    tab = dana.open_board()
    expect headlines(tab) == ["1 still needs a ride", "Nobody is waiting"]
    expect tab.texts(css(".stage-done .rescues strong")) == ["4 with raj"]
    expect tab.count(css(".stage-needy .rescues")) == 0
    expect figure(tab, "Rescued") == "4" and figure(tab, "At the ground") == "0 of 8"

    // Raj has two empty seats, and has promised one of them.
    tab.click("Cars")
    expect tab.texts(css("tbody tr", showing: "raj"))
      == ["raj raj's Golf 07700 900123 On the way passed passed 9:00 AM – – 5 1"]
  })
}

test "a car that has passed isn't proposed because it's taken off the board and added again" {
  play(() => {
    Scene { admin, trip, dana, sam } = dana_is_stranded()
    sam.check_in(3)
    if each(false, true) {
      sam.client.send(Server.cars.remove(trip, sam.seen()))
    } else {
      sam.client.send(Server.travelers.leave(trip))
      _ = sam.client.send(Server.travelers.join(link_code(admin, trip)))
    }

    sam.client.send(Server.cars.add(trip, Details { description: "A van" }, seats(4)))
    tab = dana.open_board()
    expect tab.count(css(".proposals li")) == 0
    expect tab.has_text(css(".alert.warning"), "No seat is being offered for 4 of them.")
    expect sam.group().may_take == 0
    expect sam.accept(1) fails e and e.kind is :invalid
  })
}

test "a car that's added again is told to check in, and is then proposed if it hasn't passed" {
  play(() => {
    Scene { trip, sam, .. } = dana_is_stranded()
    sam.client.send(Server.cars.remove(trip, sam.seen()))
    sam.client.send(Server.cars.add(trip, Details { description: "A van" }, seats(4)))
    tab = sam.open_board()
    expect tab.has_text(css(".car-panel"), "won't be asked for seats until it checks in")
    tab.type("Which stop are you at?", "Keele")
    tab.click("Check in")
    expect tab.is_visible("Can you take 4 of them?") and tab.count(css(".alert.warning")) == 0
  })
}

// ## Sharing the seats

test "a car's seats are asked for by the first group only, though it may still take the second" {
  play(() => {
    (admin, trip) = planned_trip()
    cy = driver_of(admin, trip, "cy", seats(4))
    cy.check_in(0)
    driver_of(admin, trip, "ann", seats(0)).break_down(waiting_at(1, 4))
    driver_of(admin, trip, "bo", seats(0)).break_down(waiting_at(2, 4))
    tab = cy.open_board()
    expect card(tab, "ann") == ["cy: Asked for 4"]
    expect card(tab, "bo") == ["cy: Backup", taxi_for(4)]
    expect reasons(tab, "ann") == ["Can you take 4 of them?"]
    expect reasons(tab, "bo") == [
      "All its seats are asked for by another group.",
      "All your seats are asked for by another group, but you can help here instead.",
    ]
    expect cy.board().groups.map(group => group.may_take) == [4, 4]

    tab.click(css(`[aria-label="bo's group"] [aria-label="Fans to take: fewer"]`))
    tab.click("Pick up 3")
    expect card(tab, "ann") == ["cy: Asked for 1", taxi_for(3)]
    expect card(tab, "bo") == ["cy: Backup", taxi_for(1)]
    expect ["Need a ride", "Pickup coming", "Free seats"].map(it => figure(tab, it))
      == ["5", "3", "1"]
  })
}

test "the group that reported first is served first, even if it's further up the road" {
  play(() => {
    (admin, trip) = planned_trip()
    (ann, cy) = (driver_of(admin, trip, "ann", seats(0)), driver_of(admin, trip, "cy", seats(3)))
    cy.check_in(1)
    driver_of(admin, trip, "di", seats(4)).check_in(0)
    driver_of(admin, trip, "bo", seats(0)).break_down(waiting_at(3, 4))
    ann.break_down(waiting_at(2, 5))
    tab = cy.open_board()
    expect card(tab, "bo") == ["cy: Asked for 3", "di: Asked for 1"]
    expect card(tab, "ann") == ["cy: Backup", "di: Asked for 3", taxi_for(2)]

    tab.click(css(`[aria-label="bo's group"] button`, text: "Can't help"))
    expect card(tab, "bo") == ["di: Asked for 4"]
    expect card(tab, "ann") == ["cy: Asked for 3", "di: Backup", taxi_for(2)]
  })
}

// It's 11:00, and Ann's four are at Charnock Richard. Cy was at Keele an hour ago, with four seats,
// and Di at the car park ten minutes ago, with two. Returns Ann, Cy and Di.
fn cy_is_about_to_go_quiet() -> (Driver, Driver, Driver) {
  (admin, trip) = planned_trip()
  ann = driver_of(admin, trip, "ann", seats(0))
  (cy, di) = (driver_of(admin, trip, "cy", seats(4)), driver_of(admin, trip, "di", seats(2)))
  wait(1h)
  cy.check_in(1)
  wait(50m)
  di.check_in(0)
  wait(10m)
  ann.break_down(waiting_at(2, 4))
  (ann, cy, di)
}

test "on an open board, a car that goes quiet is only a backup until it's heard from" {
  play(() => {
    (ann, cy, di) = cy_is_about_to_go_quiet()
    tab = ann.open_board()
    expect card(tab, "ann") == ["cy: Asked for 4", "di: Backup"]
    expect reasons(di.open_board(), "ann")
      == ["Nearer cars are enough.", "Nearer cars are enough, but you can help too."]

    wait(7m)
    expect card(tab, "ann") == ["cy: Backup", "di: Asked for 2", taxi_for(2)]
    expect figure(tab, "Free seats") == "6" and figure(tab, "Need a ride") == "4"
    expect di.open_board().is_visible("Can you take 2 of them?")

    cys_tab = cy.open_board()
    expect reasons(tab, "ann") == ["Not asked while it's quiet."]
    expect cys_tab.is_visible(
      "Your car has gone quiet, so it's only a backup, but you can still help."
    )
    cys_tab.click("Not there yet, all fine")
    wait(3s)
    expect card(tab, "ann") == ["cy: Asked for 4", "di: Backup"]
  })
}

test "a quiet car may accept, is then asked again, and keeps its promise if it goes quiet again" {
  play(() => {
    (ann, cy, _) = cy_is_about_to_go_quiet()
    wait(7m)
    expect cy.car().status is :quiet and cy.group().may_take == 4
    cy.accept(1)
    tab = ann.open_board()
    expect card(tab, "ann") == ["cy: Asked for 3", "di: Backup"]

    tab.close()
    wait(66m)
    later = ann.open_board()
    expect card(later, "ann") == ["cy: Backup", "di: Backup", taxi_for(3)]
    expect later.texts(css(".promises strong")) == ["cy is fetching 1"]
  })
}

test "a backup is given the first reason that's true, even if nearer cars are enough too" {
  play(() => {
    (admin, trip) = planned_trip()
    [cy, di, ed, flo] = ["cy", "di", "ed", "flo"].map(
      name => driver_of(admin, trip, name, seats(2))
    ) else panic("there are four")
    wait(1h)  // Flo never sets off, and so goes quiet.
    cy.check_in(2)
    di.check_in(1)
    ed.check_in(0)
    driver_of(admin, trip, "ann", seats(0)).break_down(waiting_at(3, 1))
    driver_of(admin, trip, "bo", seats(0)).break_down(waiting_at(3, 3))
    driver_of(admin, trip, "gus", seats(0)).break_down(waiting_at(3, 1))

    (quiet, another, nearer) =
      (some(Reason.quiet), some(Reason.asked_by_another_group), some(Reason.nearer_cars_are_enough))
    ids: List<Text> = [cy.id, di.id, ed.id, flo.id]
    expect cy.board().groups.map(group => ids.map(id => copy group.backups.get(id))) == [
      [none, another, nearer, quiet],  // Later groups have all of Di's seats, and one of Ed's.
      [none, none, nearer, quiet],
      [another, another, none, quiet],  // Cy's seats are split between two groups.
    ]
  })
}
