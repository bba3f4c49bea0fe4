// Puts a change to a convoy into words. This goes by comparing the convoy before and after, so it
// also reports what follows from a change, such as a pickup that's off because its car broke down.
import ../share/plan { Plan }
import ./account
import ./convoy { Convoy, promised_between }
import ./state { EventKind, State }

// `about` is the driver who would usually have done it, and `phone` is their number.
pub data Item { kind: EventKind, about: Text, text: Text, phone: Text? = none }

type Change { db: read State, plan: read Plan, was: read Convoy, now: read Convoy }

pub fn between(db: State, plan: Plan, was: Convoy, now: Convoy) -> List<Item> {
  // Whoever rings an item's number gets the driver whose name it begins with.
  claim every item in result {
    item.text.starts_with("{account.name_of(db, item.about)} ")
      and if item.phone is some(phone) {
        phone != "" and now.cars.get(item.about) is some(car) and phone == car.details.phone.trim()
      }
  }

  change = Change { db, plan, was, now }
  drivers = was.cars.keys() + now.cars.keys().filter(driver => not was.cars.has(driver))
  drivers.filter_map(driver => change.car_news(driver))
    + drivers.filter_map(driver => change.breakdown_news(driver))
    + was.breakdowns.keys()
      .flat_map(stranded => drivers.filter_map(rescuer => change.pickup_news(rescuer, stranded)))
}

fn Change.item(self, kind: EventKind, driver: Str, deed: Str) -> Item {
  Item { kind, about: driver, text: "{account.name_of(@db, driver)} {deed}" }
}

// An item about a driver whom people may need to ring.
fn Change.item_with_phone(self, kind: EventKind, driver: Str, deed: Str) -> Item {
  car = @now.cars.get(driver) else panic("a driver who is stranded or helping has a car")
  phone = car.details.phone.trim()
  Item { ..@item(kind, driver, deed), phone: if phone.is_empty() { none } else { phone } }
}

fn Change.car_news(self, driver: Str) -> Item? {
  before = @was.cars.get(driver) else return @item(:driving, driver, "joined the convoy.")
  after = @now.cars.get(driver) else return @item(:driving, driver, "left the convoy.")
  if after.position() < before.position() {
    return @item(:driving, driver, "took back a check-in at {@plan.name_at(before.position())}.")
  }

  // A pickup or a repair may move a car too, but has an item of its own.
  is_implied = @now.rescues.size > @was.rescues.size or @was.breakdowns.has(driver)
  if after.position() == before.position() or is_implied { return none }
  if after.position() == @plan.ground() { return @item(:good, driver, "reached the ground.") }
  @item(:driving, driver, "checked in at {@plan.name_at(after.position())}.")
}

fn Change.breakdown_news(self, driver: Str) -> Item? {
  match (@was.breakdowns.get(driver)?.report, @now.breakdowns.get(driver)?.report) {
    (none, some(report)) => @item_with_phone(
      :trouble,
      driver,
      "broke down {report.describe_place(@plan)}, with {report.waiting} waiting.",
    )
    (some(_), none) if @now.cars.has(driver) => @item(:good, driver, "is moving again.")
    (some(before), some(report)) if report != before and @now.rescues.size == @was.rescues.size =>
      @item(:trouble, driver, "now has {report.waiting} waiting {report.describe_place(@plan)}.")
    else => none
  }
}

fn Change.pickup_news(self, rescuer: Str, stranded: Str) -> Item? {
  growth = promised_between(@now.pickups, rescuer, stranded)
    - promised_between(@was.pickups, rescuer, stranded)
  if growth == 0 { return none }

  group = "{account.name_of(@db, stranded)}'s group"
  if growth > 0 {
    return @item_with_phone(:promise, rescuer, "will pick up {growth} of {group}.")
  }

  if @now.rescues.get(@was.rescues.size) is some(rescue)
      and rescue.breakdown_id == @was.breakdowns.get(stranded)?.id {
    return @item_with_phone(:good, rescuer, "has {rescue.fans} of {group} aboard.")
  }

  @item(:trouble, rescuer, "is no longer picking up {group}.")
}
