import calls { Edit, Seen }
import server/access_test { Customer }
import server/request_search
import server/scenarios { TestClient, anonymous }
import server/two_worlds
import ../share/car { Details }
import ../share/plan { Plan }
import ./account { joined, signed_in }
import ./breakdowns
import ./cars
import ./fixtures { sample_plan, seats, typed, waiting_at }
import ./main { play }
import ./people { invited }
import ./pickups { Promise, Request }
import ./scenes { Driver, driver_of, link_code, planned_trip, traveler }
import ./travelers
import ./trips

// This fails if a user can see or change what's another's, or use what's only for organizers. It
// finds each export by itself.
test "each route keeps users apart" with scenarios {
  set_time_limit(5m)
  access_test.run(play, set_up_users, [
    :shared("/_calls/account/join"),
    :shared("/_calls/reset/*"),
    :shared_input("/_calls/travelers/invitation /_calls/travelers/join", "code"),
  ])
}

// The test above lets a `:shared` route send anything. This one plays a scene twice, changing only
// a secret, and fails if any route then sends an outsider something different.
test "only organizers can tell what a member's email address is" with scenarios {
  set_time_limit(5m)
  two_worlds.run(play, worlds => {
    (admin, trip) = planned_trip()
    (dana, sam) =
      (driver_of(admin, trip, "dana", seats(1)), driver_of(admin, trip, "sam", seats(3)))
    outsiders = [anonymous(), invited("bo").0, copy sam.client]
    _ = worlds.secretly_either(
      owner: admin,
      outsiders: outsiders,
      () => admin.post_call(Server.people.invite("Ann", "ann@example.com", :member)),
      () => admin.post_call(Server.people.invite("Ann", "amy@example.com", :member)),
    )

    go_through_a_rescue(dana, sam)
    for outsider in outsiders { pry(outsider, dana, sam) }
  })
}

test "someone who isn't on a trip can't tell that a car has broken down, or where" with scenarios {
  set_time_limit(5m)
  two_worlds.run(play, worlds => {
    (admin, trip) = planned_trip()
    (dana, sam) =
      (driver_of(admin, trip, "dana", seats(1)), driver_of(admin, trip, "sam", seats(3)))
    (former, _) = traveler(admin, trip, "former")
    former.send(Server.travelers.leave(trip))
    outsiders = [invited("mal").0, former, anonymous()]
    _ = worlds.secretly(
      owner: dana.client,
      outsiders: outsiders,
      () => dana.client.post_call(dana.breaking_down(waiting_at(2, 4))),
    )

    guess = Seen.of(Request { stranded: dana.id, breakdown_id: "", spot: waiting_at(2, 4).spot })
    expect outsiders[0].send(Server.pickups.accept(trip, guess, 1)) fails e and e.kind is :not_found
    expect outsiders[0].send(Server.pickups.decline(trip, guess)) fails e and e.kind is :not_found
    for outsider in outsiders { pry(outsider, dana, sam) }

    _ = outsiders[0].send(Server.account.rename(Edit.of("mal", "dana")))

    // The outsiders try every word from the scene, and the link is meant to let its holder in.
    admin.send(Server.travelers.replace_link(trip))
  })
}

// Sends the calls whose arguments two_worlds can't make up, about Dana's four at stop 2 and Sam's
// car. It compares the replies, so they aren't checked here.
fn pry(outsider: TestClient, dana: Driver, sam: Driver) {
  (trip, route, report) = (copy dana.trip, Seen.of(sample_plan().stop_ids()), waiting_at(2, 4))
  request = Seen.of(Request { stranded: dana.id, breakdown_id: "", spot: report.spot })
  promise = Seen.of(Promise {
    rescuer: sam.id,
    stranded: dana.id,
    breakdown_id: "",
    fans: 1,
    earlier_rescues: 0,
  })

  for call in [
    Server.pickups.accept(trip, request, 1),
    Server.pickups.decline(trip, request),
    Server.pickups.still_coming(trip, sam.id, request),
    Server.pickups.confirm(trip, promise, 1),
    Server.pickups.call_off(trip, promise),
  ] {
    _ = outsider.post_call(call)
  }

  for driver in [copy dana, copy sam] {
    car = driver.car()
    seen = Seen.of(car.standing)
    _ = outsider.post_call(Server.cars.describe(trip, driver.id, Edit.of(car.details, Details {
      description: "A van",
    })))

    lowering = Edit.of(typed(report), typed(waiting_at(2, 3)))
    _ = outsider.post_call(Server.breakdowns.update(trip, driver.id, "", route, [sam.id], lowering))
    for call in [
      Server.cars.update_load(trip, seen, car.standing.load),
      Server.cars.check_in(trip, seen, 2, car.standing.load),
      Server.cars.undo_check_in(trip, seen),
      Server.breakdowns.report(trip, driver.id, route, report),
      Server.breakdowns.resume(trip, driver.id, "", Seen.of(4), seats(1)),
      Server.cars.remove(trip, seen),
    ] {
      _ = outsider.post_call(call)
    }
  }
}

// This sends generated requests, and fails if one breaks a rule, panics or gets a 500. A seed
// takes a minute or more, so it runs a few and not all of them. It can't replay a code that came by
// mail, so people.tests generates calls of set_password instead.
test "no request breaks a rule" with scenarios {
  set_time_limit(20m)
  request_search.run(play, each(1, 2, 3), set_up_users, except: ["POST /_calls/reset/set_password"])
}

// List what a lower role may use after `except`, so that a route that's added later is refused too.
const only_for_admins = """
  /_calls/people/* except /_calls/people/list /_calls/people/invite /_calls/people/withdraw
  /_calls/people/set_disabled
  """

// This is called for each of two customers, on one server. Here a customer is the people on a trip.
fn set_up_users(name: Str) -> Customer {
  admin = signed_in("admin")
  invite_guests(admin, name)
  signed_out = joined("old-{name}")
  expect signed_out.post("/_calls/sign_out", "").status() == 204
  ((clerk, _), (leaver, leaver_id)) =
    (invited("clerk-{name}", :organizer), invited("left-{name}", :organizer))

  trip = admin.send(Server.trips.create(Plan { ..sample_plan(), opponent: "{name} town" }))
  (fan, fan_id) = traveler(admin, trip, "fan-{name}")
  stranded = driver_of(admin, trip, name, seats(1, passengers: 3))
  rescuer = driver_of(admin, trip, "mate-{name}", seats(3))
  go_through_a_rescue(stranded, rescuer)
  change_and_remove_things(admin, rescuer, name)
  change_guests(admin)
  Customer {
    people: [copy stranded.client, copy rescuer.client],
    staff: [copy admin, copy clerk],  // They may see every trip.
    staff_only: [
      "/_calls/people/*",
      "/_calls/trips/* except /_calls/trips/list /_calls/trips/get",
      "/_calls/travelers/remove",
      "/_calls/travelers/replace_link",
    ],
    refused: [(signed_out, "/_calls/account/my_name"), (clerk, only_for_admins)],
    leavers: [
      (leaver, admin.new_call(Server.people.set_disabled(leaver_id, true))),
      (fan, admin.new_call(Server.travelers.remove(trip, fan_id))),
    ],
  }
}

// Makes each call that's hard to hit on by chance, and ends with a pickup that's still open.
fn go_through_a_rescue(stranded: Driver, rescuer: Driver) {
  trip = stranded.trip
  rescuer.check_in(1)
  rescuer.client.send(Server.cars.undo_check_in(trip, rescuer.seen()))
  rescuer.check_in(0)
  rescuer.client.send(Server.cars.update_load(trip, rescuer.seen(), seats(4)))
  stranded.break_down(waiting_at(1, 4))
  stranded.resume(seats(1))
  stranded.break_down(waiting_at(1, 4))
  stranded.report_again(waiting_at(2, 4))
  rescuer.client.send(rescuer.still_coming())
  rescuer.client.send(rescuer.declining())
  rescuer.accept(1)
  rescuer.client.send(rescuer.calling_off())
  rescuer.accept(1)
  rescuer.confirm(1)
  rescuer.accept(1)
}

// Makes each call that changes a plan or takes something away, on a trip that's otherwise spare.
fn change_and_remove_things(admin: TestClient, driver: Driver, name: Str) {
  plan = Plan { ..sample_plan(), opponent: "{name} reserves" }
  trip = admin.send(Server.trips.create(plan))
  changed =
    admin.send(Server.trips.update(trip, Edit.of(plan, Plan { ..plan, note: "Bring {name}" })))
  code = link_code(admin, trip)
  _ = driver.client.send(Server.travelers.join(code))
  driver.client.send(Server.travelers.leave(trip))
  _ = driver.client.send(Server.travelers.join(code))
  (van, bus) = (Details { description: "{name}'s van" }, Details { description: "{name}'s bus" })
  driver.client.send(Server.cars.add(trip, van, seats(2)))
  _ = driver.client.send(Server.cars.describe(trip, driver.id, Edit.of(van, bus)))
  driver.client.send(Server.cars.remove(trip, Driver { ..driver, trip }.seen()))
  admin.send(Server.travelers.remove(trip, driver.id))
  admin.send(Server.trips.delete(trip, Seen.of(changed)))
}

// The search replays a call on whoever is at the same place in the list of people. So these are
// invited before anyone else joins, and one moves up when another is withdrawn.
fn invite_guests(admin: TestClient, name: Str) {
  for number in 1..=3 {
    guest = "guest{number}-{name}"
    admin.send(Server.people.invite(guest, "{guest}@example.com", :member))
  }
}

// Makes each call that changes an account.
fn change_guests(admin: TestClient) {
  ids = admin.send(Server.people.list()).map(person => person.id)
  admin.send(Server.people.set_role(ids[2], :organizer))
  for is_disabled in [true, false] { admin.send(Server.people.set_disabled(ids[2], is_disabled)) }
  admin.send(Server.people.withdraw(ids[1]))
}
