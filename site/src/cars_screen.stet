// The check-in sheet: which cars have passed which stops, and when.
import fields
import locale
import extra/data_table { Column }
import widgets/dialog
import ../../share/plan { Plan }
import ../../src/board { ShownCar }
import ../../src/trips
import ./car_panel { CarPanel }
import ./car_parts { StatusBadge, status_label }
import ./layout { Shell }
import ./trip_header { TripHeader }

// What the table sorts by.
data SheetRow { driver: Text, name: Text, status: Text, passengers: Int?, free_seats: Int? }

SheetRow is fields.Fields

view CarsScreen(trip_id: Text) at "/trips/{trip_id}/cars" in Shell {
  live trip = await Server.trips.get(trip_id)
  live shown = await Server.board.get(trip_id)
  live rows = @shown.cars.map(sheet_row)
  live columns = sheet_columns(@trip.plan, @shown.cars.any(car => car.may_act))
  live sheet = data_table.table(@rows, row => row.driver, @columns)
  var opened: Text? = none

  <TripHeader trip={@trip}/>
  <data_table.Table
    table={@sheet}
    label="Check-ins"
    empty="No cars have been added yet."
    class="pin-first"
  >
    view cell(row, field) {
      car = @shown.cars.first_where(it => it.driver == row.driver) else return
      match field {
        "name" => <Driver car={car}/>
        "status" => <StatusBadge status={car.status}/>
        "actions" => {
          if car.may_act {
            <button
              class="small"
              aria-label="Open {car.name}'s car"
              on.click={@opened = car.driver}
            >
              "Open"
            </button>
          }
        }
        else => {
          if field.to_int() is some(position) {
            <CheckInCell car={car} position={position}/>
          } else {
            "{@sheet.cell_text(row, field)}"
          }
        }
      }
    }
  </data_table.Table>
  if @sheet.page_count > 1 { <data_table.Footer table={@sheet}/> }
  if @shown.cars.first_where(car => car.driver == @opened) is some(car) and car.may_act {
    <dialog.Dialog aria-label="{car.name}'s car" on.close={@opened = none}>
      <CarPanel key={car.driver} trip={@trip} car={car}/>
      <footer><button on.click={@opened = none}>"Close"</button></footer>
    </dialog.Dialog>
  }
}

fn sheet_row(car: ShownCar) -> SheetRow {
  // A car that has broken down gives new numbers when it's moving again.
  is_running = car.status is not :broken_down
  SheetRow {
    driver: car.driver,
    name: car.name,
    status: status_label(car.status),
    passengers: if is_running { Int(car.standing.load.passengers) } else { none },
    free_seats: if is_running { car.free_seats } else { none },
  }
}

// A stop's column is named for its position.
fn sheet_columns(plan: Plan, has_buttons: Bool) -> List<Column> {
  var columns: List<Column> = [
    data_table.column("name", "Driver"),
    data_table.column("status", "Status", cell_class: "card-top"),
  ]
  for position, name in plan.names_by_position() {
    columns.push(data_table.column("{position}", name, has_data: false))
  }

  columns.push(data_table.column("passengers", "Passengers"))
  columns.push(data_table.column("free_seats", "Free seats"))
  if has_buttons {
    columns.push(data_table.actions_column("Actions", width: 80))
  }

  columns
}

view Driver(car: ShownCar) {
  <div class="driver">
    <strong>{car.name}</strong>
    <small class="muted">{car.details.description}</small>
    if not car.details.phone.is_blank() {
      <small><a href={Href.tel(car.details.phone)}>{car.details.phone}</a></small>
    }
  </div>
}

view CheckInCell(car: ShownCar, position: Int) {
  if car.check_ins.first_where(it => it.position == position) is some(check_in) {
    <span class="badge success">{locale.moment_time(check_in.at)}</span>
  } else if position < car.standing.position {
    <span class="muted">"passed"</span>
  } else {
    <span class="muted" aria-label="Not yet">"–"</span>
  }
}
