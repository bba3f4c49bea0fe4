// What a driver tells the board about their car.
import ./plan { Name }

pub type Count = Int where 0 <= it <= 60, "Enter a number from 0 to 60."

pub type Phone = Text
  where it.size <= 30 and it.bytes.all(c => c is '0'..='9' | ' ' | '+' | '-' | '(' | ')' | '.'),
    "Enter a phone number in digits, or leave it blank."

// How to spot a car, and how to reach its driver.
pub data Details { description: Name, phone: Phone = "" }

// `passengers` doesn't count the driver. `empty_seats` includes any that have been promised.
pub data Load { passengers: Count, empty_seats: Count }
  where passengers + empty_seats <= 60, "Passengers and empty seats can come to 60 at most."

pub fn Load.people(self) -> Int { @passengers + 1 }
