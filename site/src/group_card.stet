// One stranded group: where they are, how many need a ride, and who is coming.
import icons { Icon }
import widgets/dialog
import widgets/relative_time { RelativeTime }
import ../../share/breakdown { earlier_breakdown }
import ../../src/board { Board, ShownCar }
import ../../src/groups { Group }
import ../../src/trips { ShownTrip }
import ./breakdown_forms { ResumeDialog }
import ./car_parts { CallLink, car_of }
import ./offer { Offer }
import ./rescuers { Promises, Proposals, Rescues }
import ./update_dialog { UpdateDialog }

pub view GroupCard(trip: ShownTrip, board: Board, group: Group) {
  live car = car_of(board, group.driver)

  <article class="group stage-{stage(group)}" aria-label="{@car.name}'s group">
    <div class="banner">
      <Icon
        name={if group.report.waiting == 0 { icons.circle_check } else { icons.triangle_alert }}
      />
      <h2>{headline(group)}</h2>
      <Tally group={group}/>
    </div>
    <div class="body stack">
      <div class="heading">
        <hgroup>
          <h3>"{@car.name}'s group, {group.report.describe_place(trip.plan)}"</h3>
          <p>
            "{@car.details.description} · reported "
            <RelativeTime at={group.reported_at} is_past={true}/>
          </p>
        </hgroup>
        <CallLink car={@car}/>
      </div>
      if group.report.waiting > 0 and not group.report.directions.is_blank() {
        <p class="directions"><Icon name={icons.map_pin}/><span>{group.report.directions}</span></p>
      }
      <OneBreakdown group={group}>
        if group.may_take > 0 and board.cars.first_where(it => it.is_mine) is some(mine) {
          <Offer key={mine.driver} trip_id={trip.id} group={group} me={mine}/>
        }
        <Promises trip={trip} board={board} group={group}/>
      </OneBreakdown>
      if not trip.is_over {
        <Proposals trip={trip} board={board} group={group}/>
        <TaxiAdvice group={group}/>
      }
      <Rescues group={group}/>
      if @car.may_act { <GroupButtons trip={trip} car={@car} group={group}/> }
    </div>
  </article>
}

// A card goes by its driver, so it goes on to the car's next breakdown. A number that's been chosen
// or a dialog that's open mustn't follow it there, so each is drawn in this. For a later breakdown
// the children start over, or else `once_over` takes their place.
view OneBreakdown(group: Group, children: view(), once_over: view() = view() { children() }) {
  var first_id = group.request.breakdown_id

  // The loop is only here for its key.
  for id in [group.request.breakdown_id] key id {
    if id == @first_id { children() } else { once_over() }
  }
}

pub fn stage(group: Group) -> Literal {
  if group.needing_ride > 0 {
    "needy"
  } else if group.report.waiting > 0 {
    "covered"
  } else {
    "done"
  }
}

pub fn headline(group: Group) -> Text {
  if group.needing_ride == 1 { return "1 still needs a ride" }
  if group.needing_ride > 1 { return "{group.needing_ride} still need a ride" }
  if group.report.waiting > 0 {
    "{group.report.waiting} waiting for pickup"
  } else {
    "Nobody is waiting"
  }
}

// A figure for each fan: aboard, promised a seat, or in need of one.
view Tally(group: Group) {
  live aboard = group.rescues.sum(rescue => rescue.fans)
  live promised = group.report.waiting - group.needing_ride

  <div
    class="tally"
    role="img"
    aria-label="{@aboard} aboard, {@promised} promised a seat, {group.needing_ride} without one"
  >
    for i in 0..@aboard key i {
      <span class="aboard" title="Aboard"><Icon name={icons.check}/></span>
    }
    for i in 0..@promised key i {
      <span class="promised" title="Promised a seat"><Icon name={icons.clock}/></span>
    }
    for i in 0..group.needing_ride key i {
      <span class="needy" title="Needs a ride"><Icon name={icons.user}/></span>
    }
  </div>
}

view TaxiAdvice(group: Group) {
  if group.without_seat > 0 {
    <p class="alert warning">
      "No seat is being offered for {group.without_seat} of them. Think about a taxi, or ring round."
    </p>
  }
  if group.missing_kickoff > 0 {
    <p class="alert danger">
      "By these times, {group.missing_kickoff} of them would miss kickoff. Think about a taxi."
    </p>
  }
}

type GroupDialog = update | resume | confirm_instead

view GroupButtons(trip: ShownTrip, car: ShownCar, group: Group) {
  var opened: GroupDialog? = none

  <div class="actions">
    <button on.click={@opened = :update}>"Update place or number"</button>
    <button on.click={@opened = :resume}>"The car is moving again"</button>
  </div>
  if @opened is some(chosen) {
    <OneBreakdown group={group}>
      view once_over() {
        <NoticeDialog title="Check the board" why={earlier_breakdown} on.close={@opened = none}/>
      }
      match chosen {
        :update => <UpdateDialog
          trip={trip}
          car={car}
          group={group}
          on.aboard={@opened = :confirm_instead}
          on.close={@opened = none}
        />
        :resume => <ResumeDialog
          trip_id={trip.id}
          car={car}
          group={group}
          on.close={@opened = none}
        />
        :confirm_instead => <NoticeDialog
          title="Nothing was saved"
          why="Press “They're aboard” for the car that they left in. That takes them off the number waiting."
          on.close={@opened = none}
        />
      }
    </OneBreakdown>
  }
}

// Takes the place of a form that can't be saved, and says why.
view NoticeDialog(title: Str, why: Str, on.close) {
  <dialog.AlertDialog aria-label={title} on.close={on.close()}>
    <h2>{title}</h2>
    <p>{why}</p>
    <footer><button class="primary" on.click={on.close()}>"OK"</button></footer>
  </dialog.AlertDialog>
}
