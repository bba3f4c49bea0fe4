// These tests break each rule in `State.rules` on purpose. The mutations never do, so nothing else
// would notice if a rule were weakened or removed.
import ./fixtures { sample_plan }

fn traveler() -> Traveler { Traveler { joined_at: Moment.epoch() } }

fn sample_state() -> State {
  var sample = State {}
  sample.trips.insert("away", Trip { plan: sample_plan(), link_code: "code" })
  for user_id in ["sam", "dana", "raj"] { sample.travelers.insert(("away", user_id), traveler()) }
  sample
}

// Returns whether the rules let `user_id` make this edit. Olive is the only organizer.
fn is_allowed(user_id: Str, make_edit: fn(edit State)) -> Bool {
  role: Role = if user_id == "olive" { :organizer } else { :member }
  before = sample_state()
  var after = copy before, tx = saved_state.fake_tx(user_id, Moment.epoch(), role.rank())
  make_edit(edit after)
  saved_state.run_rules(before, after, edit tx)
  tx.broken_rule is none
}

test "only an organizer sets someone else's name" {
  user_id = each("sam", "dana", "olive")
  expect is_allowed(user_id, db => db.names.put("sam", "Sam")) == (user_id != "dana")
}

test "only an organizer plans, changes or deletes a trip" {
  user_id = each("sam", "olive")
  trip = Trip { plan: Plan { ..sample_plan(), opponent: "Barrow" }, link_code: "another" }
  expect is_allowed(user_id, db => db.trips.put(each("away", "new"), trip)) == (user_id == "olive")
  expect is_allowed(user_id, db => db.trips.remove("away")) == (user_id == "olive")
}

test "only an organizer changes who else is on a trip" {
  user_id = each("sam", "dana", "olive")
  expect is_allowed(user_id, db => db.travelers.remove(("away", "sam"))) == (user_id != "dana")
  expect is_allowed(user_id, db => db.travelers.put(("away", "mal"), traveler()))
    == (user_id == "olive")
}
