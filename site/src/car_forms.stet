// The forms in which a driver adds their car, describes it and checks it in.
import calls { Seen }
import editing { Draft }
import widgets/dialog
import widgets/toasts
import ../../share/car { Details, Load }
import ../../src/board { ShownCar }
import ../../src/cars { Standing }
import ../../src/trips { ShownTrip }
import ./layout { Buttons, Field }
import ./stepper { Stepper }

pub view LoadFields(edit passengers: Int, edit empty_seats: Int, promised: Int = 0) {
  <div class="pair">
    <Stepper
      label="Passengers"
      count={edit @passengers}
      most={60 - @empty_seats}
      hint="Not counting the driver"
    />
    <Stepper
      label="Empty seats"
      count={edit @empty_seats}
      least={promised}
      most={60 - @passengers}
      hint={if promised > 0 { "Including {promised} promised" } else { "" }}
    />
  </div>
}

pub view AddCarForm(trip_id: Text) {
  var passengers = 0
  var empty_seats = 3

  fn add(details: Details) {
    await Server.cars.add(trip_id, details, Load {
      passengers: @passengers,
      empty_seats: @empty_seats,
    })
  }

  <form on.submit={await add(form)}>
    <Field label="Car" name="description" placeholder="Blue Golf, YK19 ABC" required/>
    <Field label="Phone (optional, shown to this trip)" name="phone" type="tel" autocomplete="tel"/>
    <LoadFields passengers={edit @passengers} empty_seats={edit @empty_seats}/>
    <button class="primary">"Add my car"</button>
  </form>
}

pub view DetailsDialog(trip_id: Text, car: ShownCar, on.close) {
  var draft = Draft.of(car.details)

  <dialog.Dialog aria-label="Car and phone" on.close={on.close()}>
    <h2>"Car and phone"</h2>
    <form
      edits={edit @draft}
      key={car.driver}
      on.submit={
        await Server.cars.describe(trip_id, car.driver, form)
        on.close()
      }
    >
      <Field label="Car" value={edit @draft.description} required/>
      <Field label="Phone" type="tel" value={edit @draft.phone}/>
      <Buttons label="Save" on.cancel={on.close()}/>
    </form>
  </dialog.Dialog>
}

// Draw this with a key, so that it starts over whenever the car's standing or the route changes.
pub view CheckInForm(trip: ShownTrip, car: ShownCar, seen: Seen<Standing>) {
  var position = car.standing.position + 1
  var passengers: Int = car.standing.load.passengers
  var empty_seats: Int = car.standing.load.empty_seats
  live load = Load { passengers: @passengers, empty_seats: @empty_seats }

  fn update_load() {
    await Server.cars.update_load(trip.id, seen, @load)
    toasts.show("The board knows that all is well.", kind: :success)
  }

  <form on.submit={await Server.cars.check_in(trip.id, seen, trip.plan.stop_id(@position), @load)}>
    <label>
      "Which stop are you at?"
      <select class="large" value={edit @position}>
        for ahead in car.standing.position + 1..=trip.plan.ground() key ahead {
          <option value={ahead}>{trip.plan.name_at(ahead)}</option>
        }
      </select>
    </label>
    <LoadFields
      passengers={edit @passengers}
      empty_seats={edit @empty_seats}
      promised={car.standing.load.empty_seats - car.free_seats}
    />
    <div class="actions">
      <button class="primary">"Check in"</button>
      <button type="button" on.click={await update_load()}>
        if @load == car.standing.load {
          "Not there yet, all fine"
        } else {
          "Just update the numbers"
        }
      </button>
    </div>
  </form>
}
