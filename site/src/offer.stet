// What a driver sees when their car could fetch a stranded group.
import calls
import ../../src/board { ShownCar }
import ../../src/groups { Group }
import ../../src/pickups
import ./stepper { Stepper }

pub view Offer(trip_id: Text, group: Group, me: ShownCar) {
  live asked = group.proposals.first_where(proposal => proposal.driver == me.driver)?.fans
  live request = calls.deciding_on(group.request)
  var fans = if @asked is some(count) and count > 0 { count } else { group.may_take }

  // The number only ever falls by itself, so that nobody promises more than they meant to.
  task keep_within_reach {
    restart on group.may_take

    @fans = min(@fans, group.may_take)
  }

  <div class="offer">
    <p>
      match @asked {
        none => "You aren't being asked, but you can still help."
        some(0) => "Nearer cars are being asked first, but you can help too."
        some(count) => <strong>"Can you take {count} of them?"</strong>
      }
      if me.standing.position == group.report.spot.position {
        " Only say yes if you haven't driven past."
      }
    </p>
    <Stepper label="Fans to take" count={edit @fans} least={1} most={group.may_take}/>
    <div class="actions">
      <button class="primary" on.click={await Server.pickups.accept(trip_id, @request.seen, @fans)}>
        "Pick up {@fans}"
      </button>
      if @asked is not none
          and not group.promises.any(shown => shown.promise.rescuer == me.driver) {
        <button on.click={await Server.pickups.decline(trip_id, @request.seen)}>
          "Can't help"
        </button>
      }
    </div>
  </div>
}
