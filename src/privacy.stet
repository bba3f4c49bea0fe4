// Proves that a query about a trip tells an outsider nothing, even by a count or the words of a
// refusal. Nothing calls this code. The two-worlds tests in access.tests cover the other routes.
import calls { CallError }
import error
import server/backend { Now, User }
import ./board { Board, ShownEvent }
import ./roles { Role }
import ./state { State }
import ./travelers { Roster }
import ./trips { ShownTrip }

// Each query that takes a trip's id. Add a case for each new one.
pub type Query = board | latest | trip | roster

type Reply =
  | board(Board)
  | latest(List<ShownEvent>)
  | trip(ShownTrip)
  | roster(Roster)
  | refused(CallError)
  | failed(error.Error)

fn reply_to(query: Query, user: User, db: State, now: Now, trip_id: Text) -> Reply {
  match query {
    :board => Reply.board(board.get(user, db, now, trip_id))
    :latest => :latest(board.latest(user, db, now, trip_id))
    :trip => :trip(trips.get(user, db, now, trip_id))
    :roster => :roster(travelers.roster(user, db, trip_id))
  } catch failure {
    match failure {
      CallError(refusal) => :refused(refusal)
      error.Error(fault) => :failed(fault)
    }
  }
}

// Someone who is neither an organizer nor on a trip gets the same reply whatever is saved, and so
// can't even tell whether the trip exists.
pub fn outsider_learns_nothing(
  query: Query,
  user: User,
  now: Now,
  trip_id: Text,
  one: State,
  another: State,
) -> ProofOnly<Bool> fails nothing {
  claim result

  // This doesn't ask access.stet, or a mistake there would change the rule along with the code.
  is_traveler = one.travelers.has((trip_id, user.id)) or another.travelers.has((trip_id, user.id))
  if is_traveler or user.role >= Role.organizer.rank() { return proof_only(true) }

  first = reply_to(query, user, one, now, trip_id)
  second = reply_to(query, user, another, now, trip_id)
  proof_only(identical(first, second))
}
