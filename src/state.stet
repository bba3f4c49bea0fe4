// What the server saves, and the rules that it follows. Rows are held in memory, and each change is
// synced to a log on disk before the reply is sent.
import server/members
import server/private_rows { Private }
import server/saved_state
import server/store
import ../share/plan { Plan }
import ./convoy { Convoy }
import ./convoy_rules
import ./roles { Role }

// A form shows the message that follows each `where`.
pub type UserName = Text
  where not it.is_blank() and it.char_count() <= 100, "Enter a name of up to 100 characters."

// Whoever has `link_code` can join the trip.
pub data Trip { plan: Plan, link_code: Text }

pub data TripIndexes { link_code: store.Index<Text> }

pub TripIndexes is store.Indexes<Text, Trip> {
  fn add_keys(edit self, _id: Text, trip: Trip) { @link_code.add_unique(trip.link_code) }
}

// Someone who has joined a trip, to drive or just to follow it.
pub data Traveler { joined_at: Moment }

pub data TravelerIndexes { user: store.Index<Text> }

pub TravelerIndexes is store.Indexes<(Text, Text), Traveler> {
  fn add_keys(edit self, key: (Text, Text), _traveler: Traveler) { @user.add(key.1) }
}

pub type EventKind = driving | trouble | promise | good

// A line in a trip's log. `by` is whoever entered it, unless that's the driver who it's about.
// `phone` is kept out of `text`, since it mustn't be shown once the trip is over.
pub data Event { at: Moment, kind: EventKind, text: Text, by: Text?, phone: Text? = none }

pub type State {
  // By user id. Show these to others, and not email addresses.
  pub names: store.Table<Text, UserName> = store.Table(),
  pub trips: store.Table<Text, Trip, store.InMemory, TripIndexes> = store.Table(),  // by id

  // By trip id, which is also the owner. These say where people are, and have their phone numbers.
  pub convoys: store.Table<Text, Private<Convoy>> = store.Table(),

  // By trip id and a number that counts up from 0. The trip owns these too.
  pub events: store.Table<(Text, Int), Private<Event>> = store.Table(),

  // By trip id and user id.
  pub travelers: store.Table<(Text, Text), Traveler, store.InMemory, TravelerIndexes> =
    store.Table(),
}

pub State is store.Tables

pub const database = saved_state.Database<State>.new()

// Users sign in with an email address that they've shown is theirs. Their session is in a cookie.
pub const store_options: saved_state.Options = saved_state.Options {
  members: members.Options {
    token_transport: :cookie,
    names: :confirmed_emails,
    // So that an admin who leaves can be removed by another. Any admin can then demote or disable
    // the rest.
    top_role: Role.admin.rank(),
  },
}

pub State is saved_state.Stored {
  keeps_members = true
  keeps_jobs = true
  staff_role = Role.organizer.rank()  // The lowest rank for an export that takes `Staff`.

  // This runs after every change, whichever mutation, job or sign-up made it. If a rule is broken,
  // nothing is saved. state.tests breaks each one on purpose.
  fn rules(before: State, after: State, edit tx: saved_state.Tx) {
    State { names, trips, convoys, events, travelers } = after
    is_organizer = tx.role >= Role.organizer.rank()

    only_own_name = names.all_changes(before.names, (member_id, _, _) => member_id == tx.user_id)
    kept_own_name =
      tx.keeps_rule("only an organizer sets someone else's name", only_own_name or is_organizer)
    proved require kept_own_name

    by_organizer = is_organizer or trips.all_changes(before.trips, (_, _, _) => false)
    kept_by_organizer =
      tx.keeps_rule("only an organizer plans, changes or deletes a trip", by_organizer)
    proved require kept_by_organizer

    only_self = travelers.all_changes(before.travelers, (key, _, _) => key.1 == tx.user_id)
    kept_only_self =
      tx.keeps_rule("only an organizer changes who else is on a trip", only_self or is_organizer)
    proved require kept_only_self

    is_fair = convoys.all_changes(before.convoys, (trip_id, old_row, new_row) => {
      reader = private_rows.read_as(trip_id)
      was = old_row?.read(reader) else return is_organizer
      now = new_row?.read(reader) else return is_organizer
      (is_organizer or before.travelers.has((trip_id, tx.user_id)))
        and convoy_rules.is_allowed(was, now, tx.user_id, is_organizer)
    })

    kept_is_fair = tx.keeps_rule("people change only their own part of a convoy", is_fair)
    proved require kept_is_fair

    keeps_route = trips.all_changes(before.trips, (trip_id, old_trip, new_trip) => {
      (some(was), some(now)) = (old_trip, new_trip) else return true
      if now.plan == was.plan { return true }
      fleet = convoys.get(trip_id)?.read(private_rows.read_as(trip_id)) else return false
      now.plan.keeps_stops(was.plan, fleet.stops_held(was.plan))
    })

    kept_route = tx.keeps_rule("a stop that a car has reached keeps its place", keeps_route)
    proved require kept_route

    // Otherwise the board would name a stop that isn't there, and nobody could open it.
    is_on_route = convoys.all_changes(before.convoys, (trip_id, _, new_row) => {
      fleet = new_row?.read(private_rows.read_as(trip_id)) else return true
      trips.get(trip_id) is some(trip) and fleet.is_on_route(trip.plan)
    })

    tx.guard_rule("a convoy stays on its trip's route", is_on_route)

    log_is_fixed = events.all_changes(before.events, (key, old_event, _) => {
      old_event is none or not trips.has(key.0)
    })

    kept_log_is_fixed = tx.keeps_rule("a trip's log isn't rewritten", log_is_fixed)
    proved require kept_log_is_fixed
  }
}
