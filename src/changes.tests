// The claims say what each of Convoy's methods does, but not that a mutation calls the right one
// with the right car and numbers. So this plays generated days on the real server and on a bare
// Convoy, which have to accept the same steps and end up alike.
import calls { Edit, Seen }
import server/scenarios { TestClient, kill, start, wait }
import ../share/breakdown { Report }
import ../share/car { Details }
import ./board { Board }
import ./breakdowns
import ./cars { standing_of }
import ./convoy { OutOfOrder, promised_between }
import ./fixtures {
  Few, Position, proposed_to, sample_plan, seats, today_at, typed, waiting_at, waiting_past,
}
import ./main { play }
import ./pickups { Promise, Request, promise_of }
import ./progress
import ./scenes { Driver, driver_of, planned_trip }

with scenarios

type Who = Int where 0 <= it <= 3

type Deed =
  | leave_and_rejoin(Few)
  | check_in(Position, Few)
  | update_load(Few)
  | undo
  | break_down(Position, Few)
  | move(Position, Few, ruled_out: List<Who>)
  | give_minutes(Position, is_far: Bool)
  | resume(Few)
  | accept(Who, Few)
  | still_coming(Who)
  | decline(Who)
  | confirm(Who, Few)
  | call_off(Who)
  | pause
  | restart

// `by_organizer` has an organizer stand in for the driver, where one may.
data Step { who: Who, deed: Deed, by_organizer: Bool = false }
type Day = List<Step> where it.size <= 20

// Two groups and two helpers, with promises both ways, so that a few steps reach the hard cases.
const two_groups_get_promises: List<Step> = [
  Step { who: 0, deed: :break_down(1, 3) },
  Step { who: 1, deed: :break_down(2, 3) },
  Step { who: 2, deed: :check_in(0, 3) },
  Step { who: 2, deed: :accept(0, 1) },
  Step { who: 2, deed: :accept(1, 1) },
  Step { who: 3, deed: :accept(1, 1) },
]

fn van() -> Details { Details { description: "A van" } }

// No two of these places, the stops and the halfway marks are ten minutes apart. So no car is just
// becoming overdue as the two sides, whose clocks differ by a moment, are compared.
fn on_the_road(position: Position, is_far: Bool) -> Report {
  waiting_past(position, if is_far { 28 } else { 3 }, 3)
}

fn take_on_model(edit fleet: Convoy, ids: [Text], step: Step, now: Moment) {
  me = ids[step.who]
  match step.deed {
    :leave_and_rejoin(count) => {
      fleet.remove_car(me)
      fleet.add_car(me, van(), seats(count), now)
    }
    :check_in(position, count) => fleet.check_in(me, position, seats(count), now)
    :update_load(count) => fleet.update_load(me, seats(count), now)
    :undo => fleet.undo_check_in(me, now)
    :break_down(position, count) => fleet.break_down(me, "{now}", waiting_at(position, count), now)
    :move(position, count, ruled_out) => fleet.change_report(
      me,
      waiting_at(position, count),
      ruled_out: ruled_out.map(who => ids[who]),
    )
    :give_minutes(position, is_far) => fleet.change_report(me, on_the_road(position, is_far))
    :resume(count) => fleet.resume(sample_plan(), me, seats(count), now)
    :accept(other, count) => fleet.accept(me, ids[other], count, now)
    :still_coming(other) => fleet.say_still_coming(me, ids[other], now)
    :confirm(other, count) => fleet.confirm_aboard(
      sample_plan(),
      me,
      ids[other],
      count,
      now,
    ) catch OutOfOrder(_) {
      fail calls.invalid("Another pickup comes first.")
    }
    :decline(other) | :call_off(other) => {
      // A promise is called off, and a car that has made none declines.
      has_promised = promised_between(fleet.pickups, me, ids[other]) > 0
      if has_promised != (step.deed is :call_off(_)) or not fleet.can_reach(me, ids[other]) {
        fail calls.invalid("There's nothing to turn down.")
      }

      fleet.decline_or_call_off(me, ids[other])
    }
    :pause | :restart => {}
  }
}

// `fleet` is the model before the step, which stands for what the driver's screen showed.
fn take_on_server(admin: TestClient, drivers: [Driver], fleet: Convoy, step: Step) {
  Driver { client, id, trip } = drivers[step.who]
  sender = if step.by_organizer { admin } else { client }
  (seen, route) = (Seen.of(standing_of(id, fleet.car(id))), Seen.of(sample_plan().stop_ids()))
  report = fleet.breakdowns.get(id)?.report else waiting_at(0, 0)
  breakdown_id = request_from(drivers[step.who]).value.breakdown_id
  match step.deed {
    :leave_and_rejoin(count) => {
      sender.send(Server.cars.remove(trip, seen))
      client.send(Server.cars.add(trip, van(), seats(count)))
    }
    :check_in(position, count) =>
      sender.send(Server.cars.check_in(trip, seen, sample_plan().stop_id(position), seats(count)))
    :update_load(count) => sender.send(Server.cars.update_load(trip, seen, seats(count)))
    :undo => sender.send(Server.cars.undo_check_in(trip, seen))
    :break_down(position, count) =>
      sender.send(Server.breakdowns.report(trip, id, route, waiting_at(position, count)))
    :move(position, count, ruled_out) => {
      answer = ruled_out.map(who => drivers[who].id)
      change = Edit.of(typed(report), typed(waiting_at(position, count)))
      _ = sender.send(Server.breakdowns.update(trip, id, breakdown_id, route, answer, change))
    }
    :give_minutes(position, is_far) => {
      change = Edit.of(typed(report), typed(on_the_road(position, is_far)))
      _ = sender.send(Server.breakdowns.update(trip, id, breakdown_id, route, [], change))
    }
    :resume(count) => sender.send(
      Server.breakdowns.resume(trip, id, breakdown_id, Seen.of(Int(report.waiting)), seats(count))
    )
    :accept(other, count) =>
      client.send(Server.pickups.accept(trip, request_from(drivers[other]), count))
    :still_coming(other) =>
      sender.send(Server.pickups.still_coming(trip, id, request_from(drivers[other])))
    :decline(other) => client.send(Server.pickups.decline(trip, request_from(drivers[other])))
    :confirm(other, count) =>
      sender.send(Server.pickups.confirm(trip, promise_to(drivers[other], fleet, id), count))
    :call_off(other) =>
      sender.send(Server.pickups.call_off(trip, promise_to(drivers[other], fleet, id)))
    :pause => wait(41m)
    :restart => {
      kill()
      start([])
    }
  }
}

// What their group is asking for, or else a request that nobody has made.
fn request_from(driver: Driver) -> Seen<Request> {
  group = driver.board().groups.first_where(it => it.driver == driver.id)
  Seen.of(group?.request
    else Request { stranded: driver.id, breakdown_id: "", spot: waiting_at(0, 0).spot })
}

// The model's promise to their group. Only the server knows the id that it gave their breakdown.
fn promise_to(driver: Driver, fleet: Convoy, rescuer: Str) -> Seen<Promise> {
  request = request_from(driver).value
  Seen.of(Promise { ..promise_of(fleet, rescuer, driver.id), breakdown_id: request.breakdown_id })
}

fn check_alike(shown: Board, fleet: Convoy, viewer: Str) {
  expect shown.cars.size == fleet.cars.size and shown.groups.size == fleet.breakdowns.size
  expect shown.totals.rescued == fleet.rescues.sum(rescue => Int(rescue.fans))
  for car in shown.cars {
    expected = fleet.car(car.driver)
    expect car.standing.load == expected.load
    expect car.check_ins.map(it => it.position) == expected.check_ins.map(it => it.position)
  }

  for group in shown.groups {
    breakdown = fleet.breakdown(group.driver)
    expect group.report == breakdown.report and group.declined.size == breakdown.declined.size
    expect group.proposals == proposed_to(fleet, group.driver, Clock.now())
    expect group.rescues.map(it => it.fans)
      == fleet.rescues.filter(it => it.breakdown_id == breakdown.id).map(it => Int(it.fans))
    for rescuer, _ in fleet.cars {
      listed = group.promises.filter(it => it.promise.rescuer == rescuer).sum(it => it.promise.fans)
      expect listed == promised_between(fleet.pickups, rescuer, group.driver)
      expect group.overdue.has(rescuer)
        == (fleet.can_reach(rescuer, group.driver)
          and progress.is_overdue(sample_plan(), fleet, rescuer, group.driver, Clock.now()))
    }

    // The page offers the viewer exactly the numbers that would be accepted.
    for fans in 1..=4 {
      var trial = copy fleet
      expect is_accepted(() => trial.accept(viewer, group.driver, fans, today_at("10:00")))
        == (fans <= group.may_take)
    }
  }
}

// Anything but a plain refusal fails the test.
fn is_accepted(attempt: fn() fails calls.CallError) -> Bool {
  attempt() catch refusal {
    expect refusal.kind is :invalid
    return false
  }

  true
}

test "the server does to its convoy just what each call asks" (day: Day) {
  set_time_limit(2m)
  play(() => {
    (admin, trip) = planned_trip()
    drivers = ["ann", "bo", "cy", "di"].map(name => driver_of(admin, trip, name, seats(3)))
    ids = drivers.map(driver => driver.id)
    var fleet = Convoy()
    for id in ids { fleet.add_car(id, van(), seats(3), Clock.now()) }
    for step in two_groups_get_promises + day {
      wait(1s)
      is_saved = is_accepted(() => take_on_server(admin, drivers, fleet, step))
      expect is_saved == is_accepted(() => take_on_model(edit fleet, ids, step, Clock.now()))
      check_alike(drivers[step.who].board(), fleet, ids[step.who])
    }
  })
}
