// What an organizer writes down for a trip: the game, and the road to it.

// A form shows the message that follows each `where`.
pub type Name = Text
  where not it.is_blank() and it.char_count() <= 60, "Enter a name of up to 60 characters."

pub type Note = Text where it.char_count() <= 300, "Keep this to 300 characters."
pub type Minutes = Int where 1 <= it <= 600, "Enter from 1 to 600 minutes."

// `minutes` is the drive to this stop from the one before it.
pub data Stop { key id: Int, name: Name, minutes: Minutes = 30 }

pub type Stops = List<Stop>
  where 1 <= it.size <= 20, "List from 1 to 20 stops, ending with the ground.",
    it.all(stop => it.count(other => other.id == stop.id) == 1), "A stop is listed twice."

// A stop on the route goes by its position. The meeting point is 0, `stops` follow from 1, and the
// last of those is the ground.
pub data Plan {
  opponent: Name,
  departure: Moment,
  kickoff: Moment,
  note: Note = "",
  meeting_point: Name,
  stops: Stops,
} where departure < kickoff, "The convoy has to set off before kickoff."

// The meeting point's name, and then each stop's.
pub fn Plan.names_by_position(self) -> List<Text> {
  var names: List<Text> = [@meeting_point]
  for stop in @stops { names.push(stop.name) }
  names
}

// The position of the ground.
pub fn Plan.ground(self) -> Int { @stops.size }

pub fn Plan.name_at(self, position: Int) -> Text {
  if position == 0 { @meeting_point } else { @stops[position - 1].name }
}

// A board stays open well past kickoff, since a stranded fan needs a ride whatever the score.
pub fn Plan.is_over(self, now: Moment) -> Bool { now >= @kickoff + 12h }

// The drive from one position to a later one.
pub fn Plan.drive(self, from: Int, to: Int) -> Duration {
  1m * @stops[from..to].sum(stop => Int(stop.minutes))
}

// The minutes' drive from this position to the next.
pub fn Plan.leg_after(self, position: Int) -> Minutes {
  @stops.get(position)?.minutes else panic("the route ends before that leg")
}

// The id of the stop at this position, or none for the meeting point.
pub fn Plan.stop_id(self, position: Int) -> Int? {
  if position == 0 { none } else { @stops[position - 1].id }
}

pub fn Plan.position_of(self, stop_id: Int?) -> Size? {
  id = stop_id else return 0
  Size.of((try @stops.find_where(stop => stop.id == id)) + 1)
}

// What the positions on a screen stood for. Renaming a stop doesn't change this.
pub fn Plan.stop_ids(self) -> List<Int> { @stops.map(stop => stop.id) }

// Whether this plan begins with the same `count` stops as an earlier one.
pub fn Plan.keeps_stops(self, earlier: Plan, count: Int) -> Bool {
  claim if result {
    count <= @stops.size and (every i in 0..count { @stops[i].id == earlier.stops[i].id })
  }

  count <= min(@stops.size, earlier.stops.size)
    and @stop_ids()[..count] == earlier.stop_ids()[..count]
}
