// Who may see and do what. Queries and mutations get their rows from these functions, and don't
// test the user themselves.
import calls
import server/backend { User }
import server/private_rows { Reader }
import ../share/plan { Plan }
import ./convoy { Convoy }
import ./roles { Role }
import ./state { Event, State, Trip }

// Someone who may see one trip. Only `viewer` makes one, so nothing can skip its test.
pub check Viewer {
  pub readonly user_id: Text,
  pub readonly trip_id: Text,
  pub readonly plan: Plan,
  is_organizer: Bool,
  reader: Reader,
}

// A stranger gets the same answer whether or not the trip exists.
pub fn viewer(db: State, user: User, trip_id: Str) -> Viewer {
  claim succeeds == may_see(db, user, trip_id)
  claim if succeeds {
    result.reader.owner == trip_id
      and result.trip_id == trip_id
      and result.user_id == user.id
      and result.is_organizer == has_organizers_rank(user)
      and db.trips.row(trip_id)?.plan == result.plan
  }

  is_let_in = is_organizer(user) or db.travelers.has((trip_id, user.id))
  if is_let_in and db.trips.get(trip_id) is some(trip) {
    return Viewer {
      user_id: user.id,
      trip_id,
      plan: trip.plan,
      is_organizer: is_organizer(user),
      reader: private_rows.read_as(trip_id),
    }
  }

  fail calls.not_found("You aren't on this trip, or it has been deleted.")
}

spec fn has_organizers_rank(user: User) -> Bool { user.role >= Role.organizer.rank() }

pub spec fn may_see(db: State, user: User, trip_id: Str) -> Bool {
  db.trips.row(trip_id) is not none
    and (has_organizers_rank(user) or db.travelers.row((trip_id, user.id)) is not none)
}

fn is_organizer(user: User) -> Bool { user.role >= Role.organizer.rank() }

// The ids of the trips that `user` may see.
pub fn trip_ids(db: State, user: User) -> List<Text> {
  if is_organizer(user) { return db.trips.all().keys() }
  db.travelers.all_with_key(it => it.user, user.id).keys().map(key => key.0)
}

// A trip's id and plan, for whoever has its link.
pub fn invited_to(db: State, code: Str) -> (Text, Plan) {
  (id, trip) = db.trips.find(it => it.link_code, code)
    else fail calls.not_found("This link no longer works. Ask the organizer for a new one.")
  (id, trip.plan)
}

pub fn Viewer.convoy(self, db: State) -> Convoy {
  stored = db.convoys.get(@trip_id) else panic("every trip has a convoy")
  stored.read(@reader) else panic("a convoy belongs to its trip")
}

// Nothing calls this, but the board's claims rest on it. As a claim on `convoy` itself, it would
// hide that function's body from the proofs of the rules on saves, which then fail.
pub fn reads_the_saved_convoy(asking: Viewer, db: State) -> ProofOnly<Bool> {
  claim result

  fleet = asking.convoy(db)
  proof_only(
    db.convoys.row(asking.trip_id)?.read(asking.reader) is some(saved) and identical(fleet, saved)
  )
}

// The end of the trip's log, newest first, with each line's number.
pub fn Viewer.latest_events(self, db: State, count: Size) -> List<(Int, Event)> {
  db.events.all().under(@trip_id).reversed().limit(count).map(row => {
    stored = row.value()
    (row.key().1, copy (stored.read(@reader) else panic("an event belongs to its trip")))
  })
}

// ## What a viewer may do

// An organizer stands in for a driver who rings them, or whose phone has died.
pub fn Viewer.may_act_for(self, driver: Str) -> Bool { @is_organizer or @user_id == driver }

pub fn viewer_acting_for(db: State, user: User, trip_id: Str, driver: Str) -> Viewer {
  claim succeeds
    == (may_see(db, user, trip_id) and (has_organizers_rank(user) or user.id == driver))

  found = viewer(db, user, trip_id)
  if not found.may_act_for(driver) {
    fail calls.forbidden("Only that car's driver or an organizer can do that.")
  }

  found
}

// Whether they may confirm a pickup between these two drivers, or call it off.
pub fn Viewer.may_settle(self, rescuer: Str, stranded: Str) -> Bool {
  @may_act_for(rescuer) or @may_act_for(stranded)
}

pub fn viewer_settling(db: State, user: User, trip_id: Str, rescuer: Str, stranded: Str) -> Viewer {
  claim succeeds
    == (may_see(db, user, trip_id)
      and (has_organizers_rank(user) or user.id == rescuer or user.id == stranded))

  found = viewer(db, user, trip_id)
  if not found.may_settle(rescuer, stranded) {
    fail calls.forbidden("Only the two drivers or an organizer can do that.")
  }

  found
}

pub fn Viewer.may_organize(self) -> Bool { @is_organizer }

// The whole of the saved trip, with its link.
pub fn Viewer.organized_trip(self, db: State) -> Trip? {
  if @is_organizer { db.trips.get(@trip_id) } else { none }
}

pub fn trip_to_organize(db: State, user: User, trip_id: Str) -> Trip {
  viewer(db, user, trip_id).organized_trip(db)
    else fail calls.forbidden("Only an organizer can do that.")
}

pub fn check_not_over(plan: Plan, now: Moment) {
  if plan.is_over(now) {
    fail calls.invalid("This trip is over, so it can't be changed.")
  }
}
