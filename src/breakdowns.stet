// What a driver does when their car has broken down.
import calls { Edit, Seen }
import server/backend { Now, Tx, User }
import ../share/breakdown { Report, ReportForm, earlier_breakdown }
import ../share/car { Load }
import ../share/plan { Plan }
import ./access
import ./changes
import ./convoy { Convoy }
import ./state { State }

// `route` is the stops' ids as the driver saw them, since a spot goes by its position.
export mutation report(
  user: User,
  edit db: State,
  edit tx: Tx,
  trip_id: Text,
  driver: Text,
  route: Seen<List<Int>>,
  report: Report,
) {
  viewer = access.viewer_acting_for(db, user, trip_id, driver)
  check_on_route(viewer.plan, route, report)
  if report.waiting == 0 { fail calls.invalid("Say how many of you need a ride.") }
  (id, now) = (tx.new_id(), tx.now)
  changes.make(edit db, viewer, now, fleet => fleet.break_down(driver, id, report, now))
}

// `ruled_out` is the drivers whom the user was asked about, and has said that no fans left with.
export mutation update(
  user: User,
  edit db: State,
  now: Now,
  trip_id: Text,
  driver: Text,
  breakdown_id: Text,
  route: Seen<List<Int>>,
  ruled_out: List<Text>,
  change: Edit<ReportForm>,
) -> ReportForm {
  claim if succeeds {
    is_broken_down_as(old db, user, trip_id, driver, breakdown_id)
  }

  viewer = access.viewer_acting_for(db, user, trip_id, driver)
  entered = change.over(report_of(viewer.convoy(db), driver, breakdown_id).as_form(viewer.plan))
  changed = entered.as_report()
  check_on_route(viewer.plan, route, changed)
  changes.make(
    edit db,
    viewer,
    now,
    fleet => fleet.change_report(driver, changed, ruled_out: ruled_out),
  )
  entered
}

// A car's next breakdown may be just like its last, so only the id says which a screen showed.
fn report_of(fleet: Convoy, driver: Str, breakdown_id: Str) -> Report {
  breakdown = fleet.breakdown(driver)
  if breakdown.id != breakdown_id { fail calls.invalid(earlier_breakdown) }
  breakdown.report
}

fn check_on_route(plan: Plan, route: Seen<List<Int>>, given: Report) {
  claim if succeeds and given.minutes_past is some(number) {
    given.spot.is_on_road and 0 <= number <= plan.stops[given.spot.position].minutes
  }

  route.check_unchanged(
    plan.stop_ids(),
    message: "The route has just changed. Choose the place again.",
  )
  if given.spot.position >= plan.ground() {
    fail calls.invalid("Choose a place on the way to the ground.")
  }

  minutes = given.minutes_past else return
  if not given.spot.is_on_road {
    fail calls.invalid("Leave the minutes blank if you're waiting at a stop.")
  }

  leg = plan.leg_after(given.spot.position)
  if minutes > leg {
    fail calls.invalid(
      "The next stop is {leg.with_noun("minute", "minutes")} on, so enter from 0 to {leg}."
    )
  }
}

// The car's numbers depend on how many have been picked up, so `waiting` is what the driver saw.
export mutation resume(
  user: User,
  edit db: State,
  now: Now,
  trip_id: Text,
  driver: Text,
  breakdown_id: Text,
  waiting: Seen<Int>,
  load: Load,
) {
  claim if succeeds {
    is_broken_down_as(old db, user, trip_id, driver, breakdown_id)
  }

  viewer = access.viewer_acting_for(db, user, trip_id, driver)
  changes.make(edit db, viewer, now, fleet => {
    waiting.check_unchanged(
      report_of(fleet, driver, breakdown_id).waiting,
      message: "The number who are waiting has just changed. Check your numbers, and try again.",
    )
    fleet.resume(viewer.plan, driver, load, now)
  })
}

// This is the car's present breakdown, and not an earlier one.
spec fn is_broken_down_as(db: State, user: User, trip_id: Str, driver: Str, id: Str) -> Bool {
  access.viewer(db, user, trip_id) returns asking
    and asking.convoy(db).breakdowns.get(driver)?.id == id
}
