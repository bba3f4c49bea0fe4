// What a driver sees when their car could fetch a stranded group.
import calls
import ../../src/board { ShownCar }
import ../../src/groups { Group }
import ../../src/pickups
import ../../src/proposals { Reason }
import ./car_parts { ExpectedTimes, is_fetching }
import ./stepper { Stepper }
import ./still_coming { StillComing, may_say_still_coming }

pub view Offer(trip_id: Text, group: Group, me: ShownCar) {
  live asked = group.proposals.first_where(proposal => proposal.driver == me.driver)?.fans
  live request = calls.deciding_on(group.request)
  var fans = if @asked is some(count) and count > 0 { count } else { group.may_take }

  // The number only ever falls by itself, so that nobody promises more than they meant to.
  task keep_within_reach {
    restart on group.may_take

    @fans = min(@fans, group.may_take)
  }

  <div class="offer">
    <p>
      if group.backups.get(me.driver) is some(reason) {
        {explain(reason)}
      } else if @asked is some(count) {
        <strong>"Can you take {count} of them?"</strong>
      } else {
        "You aren't being asked, but you can still help."
      }
      if me.standing.position == group.report.spot.position {
        " Only say yes if you haven't driven past."
      }
    </p>
    if group.times.get(me.driver) is some(times) { <ExpectedTimes times={times}/> }
    <Stepper label="Fans to take" count={edit @fans} least={1} most={group.may_take}/>
    <div class="actions">
      <button class="primary" on.click={await Server.pickups.accept(trip_id, @request.seen, @fans)}>
        "Pick up {@fans}"
      </button>
      if may_say_still_coming(group, me) and not is_fetching(group, me) {
        <StillComing trip_id={trip_id} group={group} car={me}/>
      }
      if @asked is not none and not is_fetching(group, me) {
        <button on.click={await Server.pickups.decline(trip_id, @request.seen)}>
          "Can't help"
        </button>
      }
    </div>
  </div>
}

table explain(reason: Reason) -> Str {
  :quiet                  => "Your car has gone quiet, so it's only a backup, but you can still help."
  :probably_passed        => "You've probably passed them, so you're only a backup, but you can still help."
  :asked_by_another_group => "All your seats are asked for by another group, but you can help here instead."
  :nearer_cars_are_enough => "Nearer cars are enough, but you can help too."
}
