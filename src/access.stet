// Who may see and do what. Queries and mutations get their rows from these functions, and don't
// test the user themselves.
import server/backend { User }
import ./roles { Role }
import ./state { State }

pub fn is_organizer(user: User) -> Bool { user.role >= Role.organizer.rank() }

// The ids of the trips that `user` may see.
pub fn trip_ids(db: State, user: User) -> List<Text> {
  if is_organizer(user) { db.trips.all().keys() } else { [] }
}
