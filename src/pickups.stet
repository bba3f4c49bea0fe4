// What drivers do for a stranded group: promise seats, and then keep that promise or call it off.
import calls { Seen }
import server/backend { Now, User }
import ../share/breakdown { Fans, Spot }
import ./access
import ./account
import ./changes
import ./convoy { Convoy, OutOfOrder, promised_between }
import ./state { State }

// What a driver is agreeing to. It leaves out how many still need a ride, so that two drivers who
// press together are both accepted if there are fans enough for both.
pub data Request { stranded: Text, breakdown_id: Text, spot: Spot }

pub fn request_of(fleet: Convoy, stranded: Str) -> Request {
  breakdown = fleet.breakdown(stranded)
  Request { stranded, breakdown_id: breakdown.id, spot: breakdown.report.spot }
}

fn check_request(fleet: Convoy, seen: Seen<Request>) {
  seen.check_unchanged(
    request_of(fleet, seen.value.stranded),
    message: "They've moved since you looked. Check where they are now, and try again.",
  )
}

export mutation accept(
  user: User,
  edit db: State,
  now: Now,
  trip_id: Text,
  seen: Seen<Request>,
  fans: Fans,
) {
  changes.make(edit db, access.viewer(db, user, trip_id), now, fleet => {
    check_request(fleet, seen)
    fleet.accept(user.id, seen.value.stranded, fans, now)
  })
}

export mutation decline(user: User, edit db: State, now: Now, trip_id: Text, seen: Seen<Request>) {
  stranded = seen.value.stranded
  changes.make(edit db, access.viewer(db, user, trip_id), now, fleet => {
    check_request(fleet, seen)
    if not fleet.can_reach(user.id, stranded)
        or promised_between(fleet.pickups, user.id, stranded) > 0 {
      fail calls.invalid("Your car isn't being asked any more, so there's nothing to decline.")
    }

    fleet.decline_or_call_off(user.id, stranded)
  })
}

export mutation still_coming(
  user: User,
  edit db: State,
  now: Now,
  trip_id: Text,
  driver: Text,
  seen: Seen<Request>,
) {
  viewer = access.viewer_acting_for(db, user, trip_id, driver)
  changes.make(edit db, viewer, now, fleet => {
    check_request(fleet, seen)
    fleet.say_still_coming(driver, seen.value.stranded, now)
  })
}

// All the seats that one car has promised to one group. `earlier_rescues` tells it from a promise
// that the same car has already kept to them, so that a screen that's behind can't confirm both.
pub data Promise {
  key rescuer: Text,
  stranded: Text,
  breakdown_id: Text?,
  fans: Int,
  earlier_rescues: Int,
}

pub fn promise_of(fleet: Convoy, rescuer: Str, stranded: Str) -> Promise {
  breakdown_id: Text? = fleet.breakdowns.get(stranded)?.id
  Promise {
    rescuer,
    stranded,
    breakdown_id,
    fans: promised_between(fleet.pickups, rescuer, stranded),
    earlier_rescues: fleet.rescues.count(
      it => it.rescuer == rescuer and it.breakdown_id == breakdown_id
    ),
  }
}

fn check_promise(fleet: Convoy, seen: Seen<Promise>) {
  current = promise_of(fleet, seen.value.rescuer, seen.value.stranded)
  if current.fans == 0 {
    fail calls.invalid("That pickup has already been confirmed or called off.")
  }

  seen.check_unchanged(current, message: "That pickup has just changed. Check it, and try again.")
}

export mutation confirm(
  user: User,
  edit db: State,
  now: Now,
  trip_id: Text,
  seen: Seen<Promise>,
  fans: Fans,
) {
  Promise { rescuer, stranded, .. } = seen.value
  viewer = access.viewer_settling(db, user, trip_id, rescuer, stranded)
  changes.make(edit db, viewer, now, fleet => {
    check_promise(fleet, seen)
    fleet.confirm_aboard(viewer.plan, rescuer, stranded, fans, now)
  }) catch OutOfOrder(earlier) {
    name = account.name_of(db, earlier.stranded)
    fail calls.invalid(
      "This car promised a pickup to {name}'s group, further back. That must first be confirmed or called off."
    )
  }
}

export mutation call_off(user: User, edit db: State, now: Now, trip_id: Text, seen: Seen<Promise>) {
  Promise { rescuer, stranded, .. } = seen.value
  viewer = access.viewer_settling(db, user, trip_id, rescuer, stranded)
  changes.make(edit db, viewer, now, fleet => {
    check_promise(fleet, seen)
    fleet.decline_or_call_off(rescuer, stranded)
  })
}
