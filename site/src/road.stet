// The route, drawn as a road, with each car at the last stop where it checked in.
import icons { Icon }
import locale
import widgets/relative_time { RelativeTime }
import ../../share/plan { Plan }
import ../../src/board { Board, ShownCar }
import ../../src/groups { Group }
import ./car_parts { CallLink, StatusBadge, car_of, free_seats }
import ./group_card { headline, stage }

pub view Road(plan: Plan, board: Board) {
  live running = board.cars.filter(car => car.status is not :broken_down)
  live at_home = @running.filter(car => car.check_ins.is_empty())

  <ol class="road">
    if not @at_home.is_empty() {
      <li class="place home">
        <span class="marker"><Icon name={icons.house}/></span>
        <div class="sign"><h3>"Not checked in yet"</h3></div>
        <CarList plan={plan} cars={@at_home}/>
      </li>
    }
    for position, name in plan.names_by_position() key position {
      <li class="place" class.ground={position == plan.ground()}>
        <span class="marker">
          if position == 0 {
            <Icon name={icons.flag}/>
          } else if position == plan.ground() {
            <Icon name={icons.goal}/>
          } else {
            "{position}"
          }
        </span>
        <div class="sign">
          <h3>{name}</h3>
          <small class="muted">
            {locale.moment_time(plan.departure + plan.drive(0, position))}
          </small>
        </div>
        <CarList plan={plan} cars={@running.filter(car => car.standing.position == position)}/>
        for group in board.groups.sorted_by(it => it.report.spot.is_on_road) {
          if group.report.spot.position == position {
            <GroupOnRoad plan={plan} board={board} group={group}/>
          }
        }
      </li>
    }
  </ol>
}

view GroupOnRoad(plan: Plan, board: Board, group: Group) {
  <div class="stranded stage-{stage(group)}">
    <span class="pin"><Icon name={icons.triangle_alert}/></span>
    <strong>"{car_of(board, group.driver).name}: {headline(group).lower_ascii()}"</strong>
    <small>"Broken down {group.report.spot.describe(plan)}"</small>
  </div>
}

view CarList(plan: Plan, cars: List<ShownCar>) {
  if not cars.is_empty() {
    <ul class="cars">
      for car in cars { <CarOnRoad plan={plan} car={car}/> }
    </ul>
  }
}

view CarOnRoad(plan: Plan, car: ShownCar) {
  <li class="car" class.mine={car.is_mine} class.quiet={car.status is :quiet}>
    <Icon name={icons.car_front}/>
    <div class="about">
      <strong>
        {car.name} if car.is_mine { " (you)" }
      </strong>
      <small>
        "{car.standing.load.people()} aboard"
        if car.status is not :arrived { " · {free_seats(car.free_seats)}" }
      </small>
      if car.status is :quiet {
        <small>"Last heard " <RelativeTime at={car.heard_at} is_past={true}/></small>
      }
    </div>
    if car.status is :quiet {
      <StatusBadge status={car.status}/>
      <CallLink car={car}/>
    } else if car.arrival is some(arrival) {
      <Arrival at={arrival} has_arrived={car.status is :arrived} is_late={arrival > plan.kickoff}/>
    }
  </li>
}

view Arrival(at: Moment, has_arrived: Bool, is_late: Bool) {
  <div class="arrival" class.danger={is_late}>
    <small>
      if has_arrived { "Arrived" } else if is_late { "After kickoff" } else { "Due" }
    </small>
    <span>
      if not has_arrived { "~" } {locale.moment_time(at)}
    </span>
  </div>
}
