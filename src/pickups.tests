import tasks
import test_tabs { css }
import server/scenarios { TestClient, kill, start, wait }
import ../share/breakdown { Report }
import ./account { joined }
import ./board
import ./fixtures { seats, waiting_at }
import ./main { play }
import ./scenes { Driver, Scene, dana_is_stranded, driver_of, planned_trip, traveler }
import ./screens { headlines }
import ./travelers

with scenarios

test "of five drivers who each accept two of four fans together, exactly two succeed" {
  play(() => {
    Scene { admin, trip, dana, .. } = dana_is_stranded()
    drivers = ["a", "b", "c", "d", "e"].map(name => driver_of(admin, trip, name, seats(3)))
    accepting = dana.accepting(2)
    simulate(only: [], () => {
      replies = tasks.map_index(5, i => drivers[i].client.post_call(accepting))
      expect replies.count(reply => reply.status() == 200) == 2
      expect replies.count(reply => reply.contains("they all have a ride now")) == 3
      expect dana.board().totals.awaiting_pickup == 4
    })
  })
}

test "a driver who accepts two groups together gets only the seats that they have" {
  play(() => {
    Scene { admin, trip, dana, sam } = dana_is_stranded()
    eve = driver_of(admin, trip, "eve", seats(0))
    eve.break_down(waiting_at(3, 2))
    racing = [sam.accepting(2, of: dana), sam.accepting(2, of: eve)]
    simulate(only: [], () => {
      replies = tasks.map_index(2, i => sam.client.post_call(racing[i]))
      expect replies.count(reply => reply.status() == 200) == 1 and sam.car().free_seats == 1
    })
  })
}

test "a car that accepts as an organizer checks it in further on does one or the other" {
  play(() => {
    Scene { admin, sam, .. } = dana_is_stranded()
    (senders, racing) = ([copy sam.client, admin], [sam.accepting(2), sam.checking_in(3)])
    simulate(only: [], () => {
      is_saved = tasks.map_index(2, i => senders[i].post_call(racing[i]).status() == 200)
      expect is_saved[0] != is_saved[1]
      expect (sam.car().standing.position, sam.group().needing_ride)
        == if is_saved[0] { (1, 2) } else { (3, 4) }
    })
  })
}

test "if both drivers confirm a pickup together, its fans are counted once" {
  play(() => {
    Scene { dana, sam, .. } = dana_is_stranded()
    sam.accept(2)
    (confirming, both) = (sam.confirming(2), [copy sam, copy dana])
    simulate(only: [], () => {
      replies = tasks.map_index(2, i => both[i].client.post_call(confirming))
      expect replies.count(reply => reply.contains("already been confirmed")) == 1
      expect sam.board().totals.rescued == 2 and sam.car().standing.load == seats(1, passengers: 3)
    })
  })
}

test "a promise is saved once, even if the server crashes or its disk fails" {
  play(() => {
    Scene { sam, .. } = dana_is_stranded()
    (same_key, accepting) = (sam.client.with_header("idempotency-key", "k1"), sam.accepting(1))
    _ = simulate(() => same_key.post_call(accepting))
    same_key.send(accepting)
    kill()
    start([])
    expect sam.group().needing_ride == 3 and sam.car().free_seats == 2
  })
}

test "an old screen can't confirm a second promise, or put filled seats back on offer" {
  play(() => {
    Scene { dana, sam, .. } = dana_is_stranded()
    sam.accept(1)
    (confirming, old_check_in) = (sam.confirming(1), sam.checking_in(3))
    dana.client.send(confirming)
    expect sam.client.send(old_check_in) fails e and e.message.contains("have just changed")
    sam.accept(1)
    expect sam.client.send(confirming) fails e and e.message.contains("has just changed")
  })
}

test "an old screen can't confirm a promise that's for the same car's next breakdown" {
  play(() => {
    Scene { dana, sam, .. } = dana_is_stranded()
    sam.accept(1)
    confirming = sam.confirming(1)
    dana.client.send(confirming)
    dana.resume(seats(0))
    dana.break_down(waiting_at(2, 3))
    sam.accept(1)
    expect sam.client.send(confirming) fails e and e.message.contains("has just changed")
  })
}

test "a driver can't accept once they've passed, or once the group has moved" {
  play(() => {
    Scene { dana, sam, .. } = dana_is_stranded()
    accepting = sam.accepting(1)
    dana.report_again(waiting_at(2, 4, is_on_road: true))
    expect sam.client.send(accepting) fails e and e.message.contains("They've moved")

    sam.check_in(3)
    expect sam.group().may_take == 0 and sam.group().proposals.is_empty()
    expect sam.client.send(sam.accepting(1)) fails e and e.message.contains("checked in beyond")
  })
}

test "others can't settle a pickup, and someone with no car can't accept or decline" {
  play(() => {
    Scene { admin, trip, sam, .. } = dana_is_stranded()
    sam.accept(2)
    (raj, (fan, _), mal) =
      (driver_of(admin, trip, "raj", seats(2)), traveler(admin, trip, "fan"), joined("mal"))
    expect not raj.group().promises[0].may_settle
    for call in [
      sam.confirming(2),
      sam.calling_off(),
    ] {
      expect raj.client.send(call) fails e and e.kind is :forbidden
      expect mal.send(call) fails e and e.kind is :not_found
    }

    for call in [sam.accepting(1), sam.declining()] {
      expect each(copy fan, copy admin).send(call) fails e and e.kind is :invalid
    }

    admin.send(sam.confirming(2))
    expect sam.board().totals.rescued == 2
  })
}

test "a stranded driver can't leave the trip, and nobody accepts once it's over" {
  play(() => {
    Scene { admin, trip, dana, sam } = dana_is_stranded()
    expect dana.client.send(Server.travelers.leave(trip)) fails e
      and e.message.contains("still stranded")
    expect admin.send(Server.travelers.remove(trip, dana.id)) fails e
      and e.message.contains("still stranded")
    wait(16h)
    expect sam.group().may_take == 0
    expect sam.accept(1) fails e and e.message.contains("This trip is over")
  })
}

// ## Two pickups by one car

data TwoGroups { admin: TestClient, ann: Driver, bo: Driver, cy: Driver }

// Cy is at the car park with four seats, and has promised two to each group.
fn cy_promises_both(anns: Report, bos: Report) -> TwoGroups {
  (admin, trip) = planned_trip()
  (ann, bo) = (driver_of(admin, trip, "ann", seats(0)), driver_of(admin, trip, "bo", seats(0)))
  cy = driver_of(admin, trip, "cy", seats(4))
  cy.check_in(0)
  ann.break_down(anns)
  bo.break_down(bos)
  cy.accept(2, of: ann)
  cy.accept(2, of: bo)
  TwoGroups { admin, ann, bo, cy }
}

const ann_comes_first = "This car promised a pickup to ann's group, further back. That must first be confirmed or called off."

test "nobody can confirm a pickup until the one further back is confirmed or called off" {
  play(() => {
    bos = each(waiting_at(2, 4), waiting_at(1, 4, is_on_road: true))
    TwoGroups { admin, ann, bo, cy } = cy_promises_both(waiting_at(1, 2), bos)
    before = (cy.board(), admin.send(Server.board.latest(cy.trip)))
    for client in [copy cy.client, copy bo.client, copy admin] {
      expect client.send(cy.confirming(2, of: bo)) fails e
        and e.kind is :invalid
        and e.message == ann_comes_first
    }

    expect (cy.board(), admin.send(Server.board.latest(cy.trip))) == before

    is_called_off = each(false, true)
    ann.client.send(if is_called_off { cy.calling_off(of: ann) } else { cy.confirming(2, of: ann) })
    bo.client.send(cy.confirming(2, of: bo))
    expect (cy.board().totals.rescued, cy.car().free_seats)
      == if is_called_off { (2, 2) } else { (4, 0) }
    expect cy.board().totals.needing_ride == if is_called_off { 4 } else { 2 }
  })
}

test "groups at one stop, or on one stretch of road, are confirmed in either order" {
  play(() => {
    is_on_road = each(false, true)
    TwoGroups { ann, bo, cy, .. } =
      cy_promises_both(waiting_at(1, 2, is_on_road), waiting_at(1, 4, is_on_road))
    bo.client.send(cy.confirming(2, of: bo))
    expect ann.group().promises.map(it => it.promise.fans) == [2]
    ann.client.send(cy.confirming(2, of: ann))
    expect ann.board().totals.rescued == 4
  })
}

test "if two groups confirm together, the one further back isn't lost" {
  play(() => {
    TwoGroups { ann, bo, cy, .. } = cy_promises_both(waiting_at(1, 2), waiting_at(2, 4))
    both = [ann, bo]
    racing = both.map(driver => cy.confirming(2, of: driver))
    simulate(only: [], () => {
      is_saved = tasks.map_index(2, i => both[i].client.post_call(racing[i]).status() == 200)
      totals = cy.board().totals
      expect is_saved[0]
      expect (totals.rescued, totals.awaiting_pickup) == if is_saved[1] { (4, 0) } else { (2, 2) }
    })
  })
}

test "the page says whose pickup comes first" with test_tabs {
  play(() => {
    tab = cy_promises_both(waiting_at(1, 2), waiting_at(2, 4)).cy.open_board()
    tab.click(css(`[aria-label="bo's group"] button`, text: "They're aboard"))
    tab.click("Confirm 2 aboard")
    expect tab.has_text(css("dialog"), ann_comes_first)
    tab.click("Cancel")
    for name in ["ann", "bo"] {
      wait(1s)
      tab.click(css("[aria-label=\"{name}'s group\"] button", text: "They're aboard"))
      tab.click("Confirm 2 aboard")
    }

    expect headlines(tab) == ["2 still need a ride", "Nobody is waiting"]
    expect tab.texts(css(".rescues strong")) == ["2 with cy", "2 with cy"]
  })
}
