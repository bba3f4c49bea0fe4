// Who is on a trip. People join by its link, which an organizer sends to the club.
import server/backend { Now, Staff, Tx, User }
import ../share/plan { Plan }
import ./access { Viewer }
import ./account
import ./changes
import ./roles { Role }
import ./state { State, Traveler, Trip }

pub data Invitation { plan: Plan, has_joined: Bool, is_over: Bool }

export query invitation(user: User, db: State, now: Now, code: Text) -> Invitation {
  (trip_id, plan) = access.invited_to(db, code)
  Invitation { plan, has_joined: db.travelers.has((trip_id, user.id)), is_over: plan.is_over(now) }
}

// Returns the trip's id.
export mutation join(user: User, edit db: State, edit tx: Tx, code: Text) -> Text {
  (trip_id, plan) = access.invited_to(db, code)
  if not db.travelers.has((trip_id, user.id)) {
    access.check_not_over(plan, tx.now)
    db.travelers.insert((trip_id, user.id), Traveler { joined_at: tx.now })
  }

  trip_id
}

pub data ListedTraveler { key id: Text, name: Text, is_me: Bool }

// Only an organizer is given `link_code`.
pub data Roster { travelers: List<ListedTraveler>, link_code: Text? }

// Lists them in the order that they joined.
export query roster(user: User, db: State, trip_id: Text) -> Roster {
  claim if succeeds and result.link_code is not none { user.role >= Role.organizer.rank() }

  viewer = access.viewer(db, user, trip_id)
  rows = db.travelers.all().under(viewer.trip_id).map(row => (row.value().joined_at, row.key().1))
  Roster {
    travelers: rows.sorted()
      .map(((_, id)) => ListedTraveler { id, name: account.name_of(db, id), is_me: id == user.id }),
    link_code: viewer.organized_trip(db)?.link_code,
  }
}

export mutation leave(user: User, edit db: State, now: Now, trip_id: Text) {
  take_off_trip(edit db, access.viewer(db, user, trip_id), user.id, now)
}

// This replaces the link too, even if they've just left, or they could walk straight back in.
export mutation remove(staff: Staff, edit db: State, edit tx: Tx, trip_id: Text, user_id: Text) {
  trip = access.trip_to_organize(db, User.of_staff(staff), trip_id)
  take_off_trip(edit db, access.viewer(db, User.of_staff(staff), trip_id), user_id, tx.now)
  db.trips.put(trip_id, Trip { ..trip, link_code: tx.new_id() })
}

export mutation replace_link(staff: Staff, edit db: State, edit tx: Tx, trip_id: Text) {
  trip = access.trip_to_organize(db, User.of_staff(staff), trip_id)
  db.trips.put(trip_id, Trip { ..trip, link_code: tx.new_id() })
}

// A past trip keeps its cars, as a record of the day.
fn take_off_trip(edit db: State, viewer: Viewer, user_id: Str, now: Moment) {
  if viewer.convoy(db).cars.has(user_id) and not viewer.plan.is_over(now) {
    changes.make(edit db, viewer, now, fleet => fleet.remove_car(user_id))
  }

  db.travelers.remove((viewer.trip_id, user_id))
}
