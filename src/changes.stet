// The one way in which mutations change a convoy.
import server/private_rows { Private }
import ./access { Viewer }
import ./convoy { Convoy }
import ./news
import ./state { Event, State }

// A whole convoy is one row, and the store makes one change at a time. So two drivers who act
// together take turns, and the second is judged on what the first has left.
pub fn make<E>(edit db: State, viewer: Viewer, now: Moment, change: fn(edit Convoy) fails E) {
  access.check_not_over(viewer.plan, now)
  was = viewer.convoy(db)
  var fleet = copy was
  change(edit fleet)
  for item in news.between(db, viewer.plan, was, fleet) { log(edit db, viewer, item, now) }
  db.convoys.put(viewer.trip_id, Private(viewer.trip_id, fleet))
}

fn log(edit db: State, viewer: Viewer, item: news.Item, now: Moment) {
  // The line has the item's words and number, whoever entered it.
  claim if succeeds {
    db.events.row((viewer.trip_id, (old db.events).count_under(viewer.trip_id))) is some(row)
      and row.read(private_rows.read_as(viewer.trip_id)) is some(saved)
      and saved.text == item.text
      and saved.phone == item.phone
  }

  // Earlier lines stay as they are.
  claim every key: (Text, Int) {
    (old db.events).row(key) is none or identical(db.events.row(key), (old db.events).row(key))
  }

  by = if item.about == viewer.user_id { none } else { some(viewer.user_id) }
  event = Event { at: now, kind: item.kind, text: item.text, by, phone: item.phone }
  db.events.insert(
    (viewer.trip_id, db.events.count_under(viewer.trip_id)),
    Private(viewer.trip_id, event),
  )
}
