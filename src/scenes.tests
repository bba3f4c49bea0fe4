// The helpers that set up a scene on the real server, and act for the people in it.
import calls { Edit, ExportCall, Seen }
import test_tabs { BrowserTab }
import server/scenarios { TestClient, wait }
import ../share/breakdown { Fans, Report, ReportForm }
import ../share/car { Details, Load, Phone }
import ../share/plan { Plan }
import ./account { joined, signed_in }
import ./board { Board, ShownCar }
import ./breakdowns
import ./cars { Standing }
import ./fixtures { sample_plan, seats, today_at, typed, waiting_at }
import ./groups { Group }
import ./people { invited }
import ./pickups { Promise }
import ./roles { Role }
import ./travelers
import ./trips

// ## A trip

// Returns the admin, and the id of the sample trip, which they've just planned.
pub fn planned_trip() -> (TestClient, Text) {
  admin = signed_in("admin")
  trip = admin.send(Server.trips.create(sample_plan()))
  (admin, trip)
}

pub fn replanning(trip: Str, change: fn(edit Plan)) -> ExportCall<Plan> {
  var plan = sample_plan()
  change(edit plan)
  Server.trips.update(trip, Edit.of(sample_plan(), plan))
}

pub fn link_code(organizer: TestClient, trip: Str) -> Text {
  organizer.send(Server.travelers.roster(trip)).link_code else panic("that isn't an organizer")
}

// Returns someone who has made an account and joined the trip, and their id.
pub fn traveler(organizer: TestClient, trip: Str, name: Str) -> (TestClient, Text) {
  client = joined(name)
  _ = client.send(Server.travelers.join(link_code(organizer, trip)))
  roster = client.send(Server.travelers.roster(trip))
  (client, (roster.travelers.first_where(it => it.is_me) else panic("they've just joined")).id)
}

// This goes a few seconds into the minute, by when an open board has caught up with it.
pub fn wait_until(clock: Str) { wait(today_at(clock) + 5s - Clock.now()) }

// ## A driver

// Someone who has a car on a trip. A method such as `accepting` returns a call for anyone to send,
// now or later, and one such as `accept` has the driver send it at once.
pub data Driver { client: TestClient, id: Text, trip: Text }

// A member joins by the link. Anyone of a higher rank is invited, and needn't join.
pub fn driver_of(
  organizer: TestClient,
  trip: Str,
  name: Str,
  load: Load,
  phone: Phone = "07700 900123",
  role: Role = :member,
) -> Driver {
  (client, id) = if role is :member { traveler(organizer, trip, name) } else { invited(name, role) }
  client.send(Server.cars.add(trip, Details { description: "{name}'s Golf", phone }, load))
  Driver { client, id, trip }
}

pub fn Driver.board(self) -> Board { @client.send(Server.board.get(@trip)) }

pub fn Driver.open_board(self) -> BrowserTab { @client.open_tab("/trips/{@trip}") }

pub fn Driver.car(self) -> ShownCar {
  @board().cars.first_where(car => car.is_mine) else panic("they have no car")
}

// A stranded group, as this driver sees it. With no `of`, it's the first on the board.
pub fn Driver.group(self, of: Driver? = none) -> Group {
  @board().groups.first_where(it => of is none or it.driver == of?.id)
    else panic("there's no such group")
}

pub fn Driver.seen(self) -> Seen<Standing> { Seen.of(@car().standing) }

pub fn Driver.describing(self, details: Details) -> ExportCall<Details> {
  Server.cars.describe(@trip, @id, Edit.of(@car().details, details))
}

// The call that checks this car in with its present numbers.
pub fn Driver.checking_in(self, position: Int) -> ExportCall<()> {
  Server.cars.check_in(@trip, @seen(), sample_plan().stop_id(position), @car().standing.load)
}

pub fn Driver.check_in(self, position: Int) { @client.send(@checking_in(position)) }

pub fn Driver.breaking_down(self, report: Report) -> ExportCall<()> {
  Server.breakdowns.report(@trip, @id, Seen.of(sample_plan().stop_ids()), report)
}

pub fn Driver.break_down(self, report: Report) { @client.send(@breaking_down(report)) }

// The call that changes this driver's own breakdown, as it now stands.
pub fn Driver.updating(self, report: Report, ruled_out: List<Text> = []) -> ExportCall<ReportForm> {
  (group, route) = (@group(of: self), Seen.of(sample_plan().stop_ids()))
  plan = @client.send(Server.trips.get(@trip)).plan
  change = Edit.of(group.report.as_form(plan), typed(report))
  Server.breakdowns.update(@trip, @id, group.request.breakdown_id, route, ruled_out, change)
}

pub fn Driver.report_again(self, report: Report) { _ = @client.send(@updating(report)) }

// The call that ends it.
pub fn Driver.resuming(self, load: Load) -> ExportCall<()> {
  Group { request, report, .. } = @group(of: self)
  Server.breakdowns.resume(@trip, @id, request.breakdown_id, Seen.of(Int(report.waiting)), load)
}

pub fn Driver.resume(self, load: Load) { @client.send(@resuming(load)) }

pub fn Driver.accepting(self, fans: Fans, of: Driver? = none) -> ExportCall<()> {
  Server.pickups.accept(@trip, Seen.of(@group(of: of).request), fans)
}

pub fn Driver.accept(self, fans: Fans, of: Driver? = none) {
  @client.send(@accepting(fans, of: of))
}

pub fn Driver.declining(self) -> ExportCall<()> {
  Server.pickups.decline(@trip, Seen.of(@group().request))
}

pub fn Driver.still_coming(self, of: Driver? = none) -> ExportCall<()> {
  Server.pickups.still_coming(@trip, @id, Seen.of(@group(of: of).request))
}

fn Driver.promise(self, of: Driver?) -> Seen<Promise> {
  shown = @group(of: of).promises.first_where(it => it.promise.rescuer == @id)
    else panic("they have made no promise")
  Seen.of(shown.promise)
}

// The call that confirms fans aboard this driver's car.
pub fn Driver.confirming(self, fans: Fans, of: Driver? = none) -> ExportCall<()> {
  Server.pickups.confirm(@trip, @promise(of), fans)
}

pub fn Driver.confirm(self, fans: Fans) { @client.send(@confirming(fans)) }

pub fn Driver.calling_off(self, of: Driver? = none) -> ExportCall<()> {
  Server.pickups.call_off(@trip, @promise(of))
}

// ## Where many scenes begin

// Dana's four are stranded at Charnock Richard. Sam is at Keele with three seats.
pub data Scene { admin: TestClient, trip: Text, dana: Driver, sam: Driver }

pub fn dana_is_stranded() -> Scene {
  (admin, trip) = planned_trip()
  dana = driver_of(admin, trip, "dana", seats(1, passengers: 3))
  sam = driver_of(admin, trip, "sam", seats(3))
  sam.check_in(1)
  dana.break_down(waiting_at(2, 4))
  Scene { admin, trip, dana, sam }
}

// Olive is an organizer.
pub data Roadside { admin: TestClient, trip: Text, olive: TestClient, ann: Driver, eve: Driver }

// Ann has broken down, and Eve has checked in at Keele with three empty seats.
pub fn ann_reports(report: Report) -> Roadside {
  (admin, trip) = planned_trip()
  ann = driver_of(admin, trip, "Ann", seats(0, passengers: 3))
  eve = driver_of(admin, trip, "Eve", seats(3))
  eve.check_in(1)
  ann.break_down(report)
  Roadside { admin, trip, olive: invited("Olive", :organizer).0, ann, eve }
}
