import calls { ExportCall }
import test_tabs { BrowserTab }
import server/scenarios { TestClient, anonymous, kill, start, wait }
import ../share/breakdown { Fans, Report, ReportForm }
import ./account { joined }
import ./board { Board, ShownCar }
import ./fixtures { sample_plan, seats, typed }
import ./breakdowns
import ./groups { Group }
import ./pickups { Promise }
import ./main { play }
import ./trips
import ./travelers { planned_trip, traveler }

with scenarios

// Someone who has a car on a trip.
pub data Driver { client: TestClient, id: Text, trip: Text }

pub fn driver_of(organizer: TestClient, trip: Str, name: Str, load: Load) -> Driver {
  (client, id) = traveler(organizer, trip, name)
  client.send(
    Server.cars.add(trip, Details { description: "{name}'s Golf", phone: "07700 900123" }, load)
  )
  Driver { client, id, trip }
}

pub fn Driver.board(self) -> Board { @client.send(Server.board.get(@trip)) }

pub fn Driver.open_board(self) -> BrowserTab { @client.open_tab("/trips/{@trip}") }

pub fn Driver.car(self) -> ShownCar {
  @board().cars.first_where(car => car.is_mine) else panic("they have no car")
}

pub fn Driver.seen(self) -> Seen<Standing> { Seen.of(@car().standing) }

// The call that checks this car in with its present numbers.
pub fn Driver.checking_in(self, position: Int) -> ExportCall<()> {
  Server.cars.check_in(@trip, @seen(), sample_plan().stop_id(position), @car().standing.load)
}

pub fn Driver.check_in(self, position: Int) { @client.send(@checking_in(position)) }

pub fn Driver.breaking_down(self, report: Report) -> ExportCall<()> {
  Server.breakdowns.report(@trip, @id, Seen.of(sample_plan().stop_ids()), report)
}

pub fn Driver.break_down(self, report: Report) { @client.send(@breaking_down(report)) }

fn Driver.own_group(self) -> Group {
  @board().groups.first_where(it => it.driver == @id) else panic("they aren't stranded")
}

// The call that changes this driver's own breakdown, as it now stands.
pub fn Driver.updating(self, report: Report, ruled_out: List<Text> = []) -> ExportCall<ReportForm> {
  (group, route) = (@own_group(), Seen.of(sample_plan().stop_ids()))
  plan = @client.send(Server.trips.get(@trip)).plan
  change = Edit.of(group.report.as_form(plan), typed(report))
  Server.breakdowns.update(@trip, @id, group.request.breakdown_id, route, ruled_out, change)
}

pub fn Driver.report_again(self, report: Report) { _ = @client.send(@updating(report)) }

// The call that ends it.
pub fn Driver.resuming(self, load: Load) -> ExportCall<()> {
  Group { request, report, .. } = @own_group()
  Server.breakdowns.resume(@trip, @id, request.breakdown_id, Seen.of(Int(report.waiting)), load)
}

pub fn Driver.resume(self, load: Load) { @client.send(@resuming(load)) }

// The first stranded group, as this driver sees it.
pub fn Driver.group(self) -> Group { copy @board().groups[0] }

pub fn Driver.accepting(self, fans: Fans) -> ExportCall<()> {
  Server.pickups.accept(@trip, Seen.of(@group().request), fans)
}

pub fn Driver.accept(self, fans: Fans) { @client.send(@accepting(fans)) }

pub fn Driver.still_coming(self) -> ExportCall<()> {
  Server.pickups.still_coming(@trip, @id, Seen.of(@group().request))
}

pub fn Driver.first_promise(self) -> Seen<Promise> { Seen.of(@group().promises[0].promise) }

// Every call that acts for this car.
fn Driver.calls_for_car(self) -> List<ExportCall<()>> {
  [
    @checking_in(2),
    Server.cars.update_load(@trip, @seen(), seats(0)),
    Server.cars.undo_check_in(@trip, @seen()),
    Server.cars.remove(@trip, @seen()),
  ]
}

test "an organizer can act for a car, and another driver or a stranger can't" {
  play(() => {
    (admin, trip) = planned_trip()
    (sam, raj) = (driver_of(admin, trip, "sam", seats(3)), driver_of(admin, trip, "raj", seats(2)))
    sam.check_in(1)
    mal = joined("mal")
    for call in sam.calls_for_car() {
      expect raj.client.send(call) fails e and e.kind is :forbidden
      expect mal.send(call) fails e and e.kind is :not_found
      expect anonymous().send(call) fails e and e.kind is :signed_out
    }

    renaming =
      Server.cars.describe(trip, sam.id, Edit.of(sam.car().details, Details { description: "Van" }))
    expect raj.client.send(renaming) fails e and e.kind is :forbidden
    expect raj.board().cars.map(car => (car.name, car.may_act)) == [("sam", false), ("raj", true)]

    admin.send(sam.checking_in(2))
    expect sam.car().standing.position == 2
  })
}

test "a check-in or an undo from a screen that's out of date is refused" {
  play(() => {
    (admin, trip) = planned_trip()
    sam = driver_of(admin, trip, "sam", seats(3))
    sam.check_in(0)
    stale_calls = sam.calls_for_car()
    admin.send(sam.checking_in(1))
    for call in stale_calls {
      expect sam.client.send(call) fails e and e.message.contains("have just changed")
    }

    expect sam.client.send(Server.cars.check_in(trip, sam.seen(), 99, seats(3))) fails e
      and e.message == "That stop is no longer on the route."
  })
}

test "a check-in survives a restart, and is made once if it's sent again" {
  play(() => {
    (admin, trip) = planned_trip()
    sam = driver_of(admin, trip, "sam", seats(3))
    (same_key, call) = (sam.client.with_header("idempotency-key", "k1"), sam.checking_in(1))
    same_key.send(call)
    kill()
    start([])
    same_key.send(call)
    expect sam.car().check_ins.map(check_in => Int(check_in.position)) == [1]
  })
}

test "a board stays open after kickoff, until the trip is over" {
  play(() => {
    (admin, trip) = planned_trip()
    sam = driver_of(admin, trip, "sam", seats(3))
    wait(15h + 55m)
    sam.check_in(1)
    wait(5m)
    for call in sam.calls_for_car() {
      expect sam.client.send(call) fails e and e.message.contains("This trip is over")
    }

    expect not sam.car().may_act
  })
}

test "someone who leaves a trip takes their car with them" {
  play(() => {
    (admin, trip) = planned_trip()
    (sam, raj) = (driver_of(admin, trip, "sam", seats(3)), driver_of(admin, trip, "raj", seats(2)))
    sam.client.send(Server.travelers.leave(trip))
    expect raj.board().cars.map(car => car.name) == ["raj"]
  })
}
