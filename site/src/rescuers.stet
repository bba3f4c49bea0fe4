// The cars that are fetching a group, have fetched some of it, or are being asked to.
import calls
import locale
import widgets/dialog
import ../../share/breakdown { Spot }
import ../../share/plan { Plan }
import ../../src/board { Board, ShownCar }
import ../../src/groups { Group, ShownPromise }
import ../../src/pickups
import ../../src/proposals { Reason }
import ../../src/trips { ShownTrip }
import ./car_parts {
  CallLink, ExpectedTimes, StatusBadge, car_of, free_seats, is_fetching, describe_latest_check_in,
}
import ./layout { Buttons }
import ./stepper { Stepper }
import ./still_coming { StillComing, may_say_still_coming }

pub view Promises(trip: ShownTrip, board: Board, group: Group) {
  if not group.promises.is_empty() {
    <div>
      <h4>"On their way"</h4>
      <ul class="rescuers promises">
        for shown in group.promises key shown.promise.rescuer {
          <PromiseRow
            key={shown.promise.rescuer}
            trip={trip}
            group={group}
            car={car_of(board, shown.promise.rescuer)}
            shown={shown}
          />
        }
      </ul>
    </div>
  }
}

view PromiseRow(trip: ShownTrip, group: Group, car: ShownCar, shown: ShownPromise) {
  live decision = calls.deciding_on(shown.promise)
  var is_confirming = false

  fn call_off() {
    detail = "The fans that {car.name} was fetching will need a ride again."
    if await dialog.confirm(
      "Call off this pickup?",
      detail: detail,
      accept: "Call it off",
      decline: "Keep it",
      is_destructive: true,
    ) {
      await Server.pickups.call_off(trip.id, @decision.seen)
    }
  }

  <li>
    <div class="about">
      <strong>"{car.name} is fetching {shown.promise.fans}"</strong>
      <small>"{car.details.description} · {describe_latest_check_in(trip.plan, car)}"</small>
      if shown.times is some(times) { <ExpectedTimes times={times}/> }
    </div>
    <div class="badges">
      if car.status is :quiet { <StatusBadge status={car.status}/> }
      if group.overdue.has(car.driver) { <span class="badge warning">"Overdue"</span> }
    </div>
    <CallLink car={car}/>
    if shown.may_settle {
      <div class="actions">
        <button
          class="primary"
          aria-label="They're aboard with {car.name}"
          on.click={@is_confirming = true}
        >
          "They're aboard"
        </button>
        if may_say_still_coming(group, car) {
          <StillComing trip_id={trip.id} group={group} car={car}/>
        }
        <button class="ghost" aria-label="Call off {car.name}'s pickup" on.click={await call_off()}>
          "Call off"
        </button>
      </div>
    }
    if @is_confirming {
      <AboardDialog
        key={shown.promise.rescuer}
        name={car.name}
        promised={shown.promise.fans}
        on.confirm={
          await Server.pickups.confirm(trip.id, @decision.seen, value)
          @is_confirming = false
        }
        on.close={@is_confirming = false}
      />
    }
  </li>
}

view AboardDialog(name: Text, promised: Int, on.confirm: Int, on.close) {
  var fans = promised

  <dialog.Dialog aria-label="Confirm the pickup" on.close={on.close()}>
    <h2>"Are they in {name}'s car?"</h2>
    <p class="muted">"Only confirm those who have got in. Any others will need a ride again."</p>
    <form on.submit={await on.confirm(@fans)}>
      <Stepper label="Fans aboard" count={edit @fans} least={1} most={promised}/>
      <Buttons label="Confirm {@fans} aboard" on.cancel={on.close()}/>
    </form>
  </dialog.Dialog>
}

pub view Proposals(trip: ShownTrip, board: Board, group: Group) {
  if not group.proposals.is_empty() {
    <div>
      <h4>"Cars that could help, nearest first"</h4>
      <ol class="rescuers proposals">
        for proposal in group.proposals key proposal.driver {
          car = car_of(board, proposal.driver)
          <li>
            <div class="about">
              <strong>"{car.name} · {distance(trip.plan, car, group.report.spot)}"</strong>
              <small>
                "{describe_latest_check_in(trip.plan, car)} · {free_seats(car.free_seats)}"
              </small>
              if group.times.get(car.driver) is some(times) { <ExpectedTimes times={times}/> }
              if group.backups.get(proposal.driver) is some(reason) {
                <small class="reason">{explain(reason)}</small>
              }
            </div>
            <div class="badges">
              if car.status is :quiet { <StatusBadge status={car.status}/> }
              <span class="badge" class.primary={proposal.fans > 0}>
                if proposal.fans > 0 { "Asked for {proposal.fans}" } else { "Backup" }
              </span>
            </div>
            <CallLink car={car}/>

            // A driver's own request has this button, and so does a promise.
            if may_say_still_coming(group, car)
                and not car.is_mine
                and not is_fetching(group, car) {
              <div class="actions"><StillComing trip_id={trip.id} group={group} car={car}/></div>
            }
          </li>
        }
      </ol>
    </div>
  }
  if not group.declined.is_empty() {
    <p class="muted declined">"Not being asked again: {locale.list(group.declined)}."</p>
  }
}

table explain(reason: Reason) -> Str {
  :quiet                  => "Not asked while it's quiet."
  :probably_passed        => "It has probably passed them."
  :asked_by_another_group => "All its seats are asked for by another group."
  :nearer_cars_are_enough => "Nearer cars are enough."
}

fn distance(plan: Plan, car: ShownCar, spot: Spot) -> Text {
  position = car.standing.position
  if position < 0 { return "not set off" }
  if position == spot.position {
    return if spot.is_on_road { "one stop back" } else { "at the same stop" }
  }

  drive = locale.duration(plan.drive(position, spot.position))
  if spot.is_on_road { "over {drive} back" } else { "{drive} back" }
}

pub view Rescues(group: Group) {
  if not group.rescues.is_empty() {
    <div>
      <h4>"Safely aboard"</h4>
      <ul class="rescuers rescues">
        for i, rescue in group.rescues key i {
          <li>
            <strong class="about">"{rescue.fans} with {rescue.name}"</strong>
            <small>{locale.moment_time(rescue.at)}</small>
          </li>
        }
      </ul>
    </div>
  }
}
