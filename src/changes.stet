// The one way in which mutations change a convoy.
import server/private_rows { Private }
import ./access { Viewer }
import ./convoy { Convoy }
import ./state { State }

// A whole convoy is one row, and the store makes one change at a time. So two drivers who act
// together take turns, and the second is judged on what the first has left.
pub fn make<E>(edit db: State, viewer: Viewer, now: Moment, change: fn(edit Convoy) fails E) {
  access.check_not_over(viewer.plan, now)
  var fleet = viewer.convoy(db)
  change(edit fleet)
  db.convoys.put(viewer.trip_id, Private(viewer.trip_id, fleet))
}
