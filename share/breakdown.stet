// What a driver tells the board about a breakdown.
import ./car { Count }
import ./plan { Note, Plan }

// Where a group is waiting: at the place that has this position, or on the road to the next one.
pub data Spot { position: Size, is_on_road: Bool }

pub fn Spot.is_beyond(self, other: Spot) -> Bool {
  (@position, @is_on_road) > (other.position, other.is_on_road)
}

// `waiting` is how many fans are at the roadside now, whether or not a car is coming for them.
pub data Report { spot: Spot, waiting: Count, directions: Note = "" }

pub type Fans = Int where 1 <= it <= 60, "Enter a number from 1 to 60."

// Words that can follow "waiting", such as "at Tebay".
pub fn Spot.describe(self, plan: Plan) -> Text {
  here = plan.place_name(@position)
  if @is_on_road { "between {here} and {plan.place_name(@position + 1)}" } else { "at {here}" }
}
