// Planning trips, and listing them.
import calls
import server/backend { Now, Staff, Tx, User }
import server/private_rows { Private }
import ../share/plan { Plan }
import ./access { Viewer }
import ./convoy { Convoy }
import ./state { State, Trip }

pub data ShownTrip { key id: Text, plan: Plan, is_over: Bool, may_organize: Bool }

export query get(user: User, db: State, now: Now, id: Text) -> ShownTrip {
  shown(access.viewer(db, user, id), now)
}

fn shown(viewer: Viewer, now: Moment) -> ShownTrip {
  ShownTrip {
    id: viewer.trip_id,
    plan: viewer.plan,
    is_over: viewer.plan.is_over(now),
    may_organize: viewer.may_organize(),
  }
}

// Gives the user's trips, in the order of their kickoffs.
export query list(user: User, db: State, now: Now) -> List<ShownTrip> {
  listed = access.trip_ids(db, user).map(id => shown(access.viewer(db, user, id), now))
  listed.sorted_by(trip => trip.plan.kickoff)
}

// Returns the new trip's id.
export mutation create(_: Staff, edit db: State, edit tx: Tx, plan: Plan) -> Text {
  if plan.kickoff <= tx.now { fail calls.invalid("That kickoff has already passed.") }
  id = tx.new_id()
  db.trips.insert(id, Trip { plan, link_code: tx.new_id() })
  db.convoys.insert(id, Private(id, Convoy()))
  id
}
