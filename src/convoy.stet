// The cars on one trip, and all that can happen to them. Nothing here knows who is asking, or reads
// a clock. Only this module can change a Convoy, so its claims hold for every caller.
part convoy/driving

import calls
import server/store
import ../share/car { Details, Load }

pub data CheckIn { position: Size, at: Moment }

// `check_ins` is in the order of the road, and a car may skip a stop. `heard_at` is when anyone
// last reported for it.
pub data Car { details: Details, load: Load, heard_at: Moment, check_ins: List<CheckIn> = [] }

// The position of a car that hasn't checked in anywhere, which is behind every stop.
pub const not_set_off = -1

// The furthest place where it has checked in.
pub fn Car.position(self) -> Int {
  claim every check_in in @check_ins { check_in.position <= result }
  claim result == not_set_off or (any check_in in @check_ins { check_in.position == result })

  var furthest = not_set_off
  for check_in in @check_ins { furthest = max(furthest, check_in.position) }
  furthest
}

// Someone drives at most one car on a trip, so a car goes by its driver's id.
pub type Convoy { pub readonly cars: Map<Text, Car> = Map() }

pub Convoy is store.Row

pub fn Convoy.new() -> Convoy { Convoy {} }

pub fn Convoy.car(self, driver: Str) -> Car {
  @cars.get(driver) else fail calls.invalid("That car is no longer in the convoy.")
}
