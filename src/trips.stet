// Planning trips, and listing them.
import calls
import server/backend { Now, Staff, Tx, User }
import ../share/plan { Plan }
import ./access
import ./state { State, Trip }

pub data ListedTrip { key id: Text, plan: Plan, is_over: Bool }

// Gives the user's trips, in the order of their kickoffs.
export query list(user: User, db: State, now: Now) -> List<ListedTrip> {
  var listed = List<ListedTrip>()
  for id in access.trip_ids(db, user) {
    Trip { plan, .. } = db.trips.get(id) else panic("a listed trip exists")
    listed.push(ListedTrip { id, plan, is_over: plan.is_over(now) })
  }

  listed.sorted_by(trip => trip.plan.kickoff)
}

// Returns the new trip's id.
export mutation create(_: Staff, edit db: State, edit tx: Tx, plan: Plan) -> Text {
  if plan.kickoff <= tx.now { fail calls.invalid("That kickoff has already passed.") }
  id = tx.new_id()
  db.trips.insert(id, Trip { plan })
  id
}
