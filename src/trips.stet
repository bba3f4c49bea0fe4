// Planning trips, listing them, and changing their plans.
import calls { Edit, Seen }
import server/backend { Now, Staff, Tx, User }
import server/private_rows { Private }
import ../share/plan { Plan }
import ./access { Viewer }
import ./convoy { Convoy }
import ./state { State, Trip }

pub data ShownTrip {
  key id: Text,
  plan: Plan,
  is_over: Bool,
  may_organize: Bool,
  fans_waiting: Int,
}

export query get(user: User, db: State, now: Now, id: Text) -> ShownTrip {
  shown(db, access.viewer(db, user, id), now)
}

fn shown(db: State, viewer: Viewer, now: Moment) -> ShownTrip {
  claim result.id == viewer.trip_id

  ShownTrip {
    id: viewer.trip_id,
    plan: viewer.plan,
    is_over: viewer.plan.is_over(now),
    may_organize: viewer.may_organize(),
    fans_waiting: viewer.convoy(db).fans_waiting(),
  }
}

// Gives the user's trips, in the order of their kickoffs.
export query list(user: User, db: State, now: Now) -> List<ShownTrip> {
  claim if succeeds {
    every trip in result { access.may_see(db, user, trip.id) }
  }

  listed = access.trip_ids(db, user).map(id => shown(db, access.viewer(db, user, id), now))
  listed.sorted_by(trip => trip.plan.kickoff)
}

// Returns the new trip's id.
export mutation create(_: Staff, edit db: State, edit tx: Tx, plan: Plan) -> Text {
  check_kickoff(plan, tx.now)
  id = tx.new_id()
  db.trips.insert(id, Trip { plan, link_code: tx.new_id() })
  db.convoys.insert(id, Private(id, Convoy()))
  id
}

fn check_kickoff(plan: Plan, now: Moment) {
  if plan.kickoff <= now { fail calls.invalid("That kickoff has already passed.") }
}

export mutation update(
  staff: Staff,
  edit db: State,
  now: Now,
  id: Text,
  change: Edit<Plan>,
) -> Plan {
  user = User.of_staff(staff)
  trip = access.trip_to_organize(db, user, id)
  access.check_not_over(trip.plan, now)
  plan = change.over(trip.plan)
  if plan.kickoff != trip.plan.kickoff { check_kickoff(plan, now) }

  held = access.viewer(db, user, id).convoy(db).stops_held(trip.plan)
  if not plan.keeps_stops(trip.plan, held) {
    fail calls.invalid(
      "The convoy is using the route as far as {trip.plan.name_at(held)}. You can rename those stops, but only add, move or remove later ones."
    )
  }

  db.trips.put(id, Trip { ..trip, plan })
  plan
}

export mutation delete(staff: Staff, edit db: State, now: Now, id: Text, seen: Seen<Plan>) {
  // Nothing is left of where anyone was, or of their phone numbers.
  claim if succeeds {
    db.convoys.row(id) is none
      and (every number: Int { db.events.row((id, number)) is none })
      and (every user_id: Text { db.travelers.row((id, user_id)) is none })
  }

  viewer = access.viewer(db, User.of_staff(staff), id)
  seen.check_unchanged(viewer.plan)
  if viewer.convoy(db).fans_waiting() > 0 and not viewer.plan.is_over(now) {
    fail calls.invalid("Fans are still stranded, so this trip can't be deleted yet.")
  }

  db.trips.remove(id)
  db.convoys.remove(id)
  for key in db.events.all().under(id).keys() { db.events.remove(key) }
  for key in db.travelers.all().under(id).keys() { db.travelers.remove(key) }
}
