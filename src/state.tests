// These tests break each rule in `State.rules` on purpose. The mutations never do, so nothing else
// would notice if a rule were weakened or removed.
import ./fixtures {
  add_car_at, later, sam_is_fetching_two, sample_plan, seats, today_at, waiting_at,
}
import ./progress
import ./proposals

fn traveler_row() -> Traveler { Traveler { joined_at: Moment.epoch() } }

fn event(text: Str, phone: Text? = none) -> Private<Event> {
  Private("away", Event { at: Moment.epoch(), kind: :driving, text, by: none, phone })
}

fn sample_state() -> State {
  var sample = State {}
  sample.trips.insert("away", Trip { plan: sample_plan(), link_code: "code" })
  for user_id in ["sam", "dana", "raj"] {
    sample.travelers.insert(("away", user_id), traveler_row())
  }

  sample.convoys.insert("away", Private("away", sample_convoy()))
  sample.events.insert(("away", 0), event("Sam joined the convoy."))
  sample
}

// Dana has broken down, and Sam has promised her group two seats. Raj has promised none.
fn sample_convoy() -> Convoy {
  var fleet = sam_is_fetching_two()
  add_car_at(edit fleet, "raj", 1, 3)
  fleet
}

// Returns whether the rules let `user_id` make this edit. Olive is the only organizer.
fn is_allowed(user_id: Str, make_edit: fn(edit State)) -> Bool {
  is_allowed_after(sample_state(), user_id, make_edit)
}

fn is_allowed_after(before: State, user_id: Str, make_edit: fn(edit State)) -> Bool {
  role: Role = if user_id == "olive" { :organizer } else { :member }
  var after = copy before, tx = saved_state.fake_tx(user_id, Moment.epoch(), role.rank())
  make_edit(edit after)
  saved_state.run_rules(before, after, edit tx)
  tx.broken_rule is none
}

test "only an organizer sets someone else's name" {
  user_id = each("sam", "dana", "olive")
  expect is_allowed(user_id, db => db.names.put("sam", "Sam")) == (user_id != "dana")
}

test "only an organizer plans, changes or deletes a trip" {
  user_id = each("sam", "olive")
  trip = Trip { plan: Plan { ..sample_plan(), opponent: "Barrow" }, link_code: "another" }
  expect is_allowed(user_id, db => db.trips.put(each("away", "new"), trip)) == (user_id == "olive")
  expect is_allowed(user_id, db => db.trips.remove("away")) == (user_id == "olive")
}

test "only an organizer changes who else is on a trip" {
  user_id = each("sam", "dana", "olive")
  expect is_allowed(user_id, db => db.travelers.remove(("away", "sam"))) == (user_id != "dana")
  expect is_allowed(user_id, db => db.travelers.put(("away", "mal"), traveler_row()))
    == (user_id == "olive")
}

// Those whom the rules let make this change to the convoy. Mal isn't on the trip.
fn allowed_to(change: fn(edit Convoy)) -> Text {
  var fleet = sample_convoy()
  change(edit fleet)
  everyone: List<Text> = ["dana", "sam", "raj", "olive", "mal"]
  everyone
    .filter(id => is_allowed(id, db => db.convoys.put("away", Private("away", fleet))))
    .join(" ")
}

test "only its driver or an organizer changes a car or its breakdown" {
  expect allowed_to(fleet => fleet.check_in("raj", 2, seats(3), later())) == "raj olive"
  expect allowed_to(fleet => fleet.update_load("raj", seats(0), later())) == "raj olive"
  expect allowed_to(fleet => fleet.remove_car("raj")) == "raj olive"
  expect allowed_to(fleet => add_car_at(edit fleet, "mal", none, 1)) == "olive"
  expect allowed_to(fleet => fleet.break_down("sam", "id", waiting_at(1, 2), later()))
    == "sam olive"
  expect allowed_to(fleet => fleet.change_report("dana", waiting_at(2, 3), ruled_out: ["sam"]))
    == "dana olive"
  expect allowed_to(fleet => fleet.resume(sample_plan(), "dana", seats(0), later())) == "dana olive"
}

test "only a car's own driver promises its seats" {
  expect allowed_to(fleet => fleet.accept("raj", "dana", 1, later())) == "raj"
  expect allowed_to(fleet => fleet.accept("sam", "dana", 1, later())) == "sam"
}

test "only the two drivers or an organizer confirm a pickup or call it off" {
  expect allowed_to(fleet => fleet.confirm_aboard(sample_plan(), "sam", "dana", 2, later()))
    == "dana sam olive"
  expect allowed_to(fleet => fleet.decline_or_call_off("sam", "dana")) == "dana sam olive"
}

test "only the two drivers or an organizer stop a car from being proposed" {
  expect allowed_to(fleet => fleet.decline_or_call_off("raj", "dana")) == "dana raj olive"
}

test "only its driver or an organizer says that a car is still coming" {
  // This is when Raj was last heard from, so his car doesn't change, and only the group does.
  expect allowed_to(fleet => fleet.say_still_coming("raj", "dana", today_at("10:00")))
    == "raj olive"
  expect allowed_to(fleet => fleet.say_still_coming("raj", "dana", later())) == "raj olive"
}

test "only an organizer deletes a convoy" {
  user_id = each("sam", "olive")
  expect is_allowed(user_id, db => db.convoys.remove("away")) == (user_id == "olive")
}

test "a stop that a car has reached keeps its place" {
  removed = each(0..4)
  var plan = sample_plan()
  _ = plan.stops.remove(removed)
  trip = Trip { plan, link_code: "code" }
  expect is_allowed("olive", db => db.trips.put("away", trip)) == (removed == 3)
}

test "a convoy stays on its trip's route" {
  expect allowed_to(fleet => fleet.check_in("raj", 4, seats(3), later())) == "raj olive"
  expect allowed_to(fleet => fleet.check_in("raj", 5, seats(3), later())) == ""
  expect allowed_to(fleet => fleet.change_report("dana", waiting_at(3, 4))) == "dana olive"
  expect allowed_to(fleet => fleet.change_report("dana", waiting_at(4, 4))) == ""
  expect not is_allowed("olive", db => db.convoys.put("new", Private("new", Convoy())))
}

// No edit can do this now, but a trip may have been saved so.
test "a trip whose route was cut short behind a car on the road can still be shown and changed" {
  var plan = sample_plan(), fleet = sample_convoy(), saved = sample_state()
  fleet.break_down("raj", "id", waiting_at(3, 2, is_on_road: true), later())
  fleet.resume(plan, "raj", seats(3), later())
  plan.stops.truncate(3)
  saved.trips.put("away", Trip { plan, link_code: "code" })
  saved.convoys.put("away", Private("away", fleet))

  expect progress.status(plan, fleet, "raj", later()) is :arrived
  expect progress.arrival(plan, fleet.car("raj")) == later()
  expect proposals.propose(plan, fleet, later()).appeals[0].proposals.map(it => it.driver)
    == ["sam"]

  fleet.check_in("sam", 2, seats(3), later())
  expect is_allowed_after(saved, "sam", db => db.convoys.put("away", Private("away", fleet)))
  plan.stops[2].name = "Tebay North"
  expect is_allowed_after(saved, "olive", db => db.trips.put("away", Trip {
    plan,
    link_code: "code",
  }))
}

test "a trip's log isn't rewritten" {
  expect is_allowed("sam", db => db.events.put(("away", 1), event("Sam left the convoy.")))
  expect not is_allowed("olive", db => db.events.put(("away", 0), event("Nothing happened.")))
  expect not is_allowed("olive", db => db.events.remove(("away", 0)))

  numbered = event("Sam joined the convoy.", phone: "07700 900111")
  expect not is_allowed("olive", db => db.events.put(("away", 0), numbered))
}
