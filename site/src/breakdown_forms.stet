// The dialogs in which a driver reports a breakdown, updates it and ends it.
import calls { Edit }
import editing { Draft }
import widgets/dialog
import ../../share/breakdown { Place, Report, ReportForm, Spot, ask_about_promises }
import ../../share/car { Load }
import ../../share/plan { Plan }
import ../../src/board { ShownCar }
import ../../src/breakdowns
import ../../src/groups { Group }
import ../../src/trips { ShownTrip }
import ./car_forms { LoadFields }
import ./car_parts { car_of }
import ./layout { Buttons, Field }

// Everyone in the car, on the road after their last stop.
fn likeliest_report(car: ShownCar) -> Report {
  Report {
    spot: Spot { position: max(0, car.standing.position), is_on_road: true },
    waiting: min(60, car.standing.load.people()),
  }
}

pub view ReportDialog(trip: ShownTrip, car: ShownCar, on.close) {
  var draft = Draft<ReportForm>.blank()
    .preset((edit new) => new.set(likeliest_report(car).as_form(trip.plan)))
  live route = calls.deciding_on(trip.plan.stop_ids())

  fn report(entered: ReportForm) {
    await Server.breakdowns.report(trip.id, car.driver, @route.seen, entered.as_report())
    on.close()
  }

  <dialog.Dialog aria-label="Report a breakdown" on.close={on.close()}>
    <h2>"Report a breakdown"</h2>
    <p class="muted">
      "Get everyone somewhere safe first. Other cars can't stop on a hard shoulder."
    </p>
    <form edits={edit @draft} key={car.driver} on.submit={await report(form)}>
      <ReportFields plan={trip.plan} car={car} draft={edit @draft}/>
      <Buttons label="Find us seats" on.cancel={on.close()}/>
    </form>
  </dialog.Dialog>
}

// `on.aboard` hears that some of the fans left in a promised car, and so nothing was saved.
pub view UpdateDialog(trip: ShownTrip, car: ShownCar, group: Group, on.aboard, on.close) {
  live saved = group.report.as_form(trip.plan)
  var draft = Draft.of(@saved)
  var first_place = @saved.place
  var has_moved = false
  live route = calls.deciding_on(trip.plan.stop_ids())
  live fewer = group.report.waiting - (@draft.waiting.value() else group.report.waiting)

  // The cars that the question names. They don't follow the board, so none is added unread.
  var asked: List<ShownCar> = []

  // A group that's moved and then moved back may still clash with what's been entered.
  task watch_place {
    restart on @saved.place

    if @saved.place != @first_place { @has_moved = true }
  }

  fn save(ruled_out: List<Text>, change: Edit<ReportForm>) {
    await Server.breakdowns.update(
      trip.id, car.driver, group.request.breakdown_id, @route.seen, ruled_out, change,
    ) catch e {
      if e.code == ask_about_promises { @asked = await cars_fetching(trip.id, car.driver) }
      fail e
    }

    on.close()
  }

  <dialog.Dialog aria-label="Update the breakdown" on.close={on.close()}>
    <h2>"Update the breakdown"</h2>
    <form edits={edit @draft} key={group.request.breakdown_id} on.submit={await save([], form)}>
      <ReportFields
        plan={trip.plan}
        car={car}
        draft={edit @draft}
        moved={if @has_moved { group.report } else { none }}
      />
      if @fewer > 0 and not @asked.is_empty() {
        cars = @asked.map(it => "{it.name}'s car").join(" or ")
        <p class="alert warning question">
          "That's {@fewer} fewer. Did any of them leave in {cars}?"
        </p>

        // Neither answer is a submit button, so that Enter in a field doesn't give one.
        <footer>
          <button type="button" on.click={on.aboard()}>"Yes"</button>
          <button type="button" on.click={await save(@asked.map(it => it.driver), form)}>
            "No"
          </button>
          <button type="button" class="ghost" on.click={on.close()}>"Cancel"</button>
        </footer>
      } else {
        <Buttons label="Save" on.cancel={on.close()}/>
      }
    </form>
  </dialog.Dialog>
}

// This asks the server, which may know of a promise that the screen hasn't had.
fn cars_fetching(trip_id: Str, stranded: Str) -> List<ShownCar> {
  fresh = await Server.board.get(trip_id)
  group = fresh.groups.first_where(it => it.driver == stranded) else return []
  group.promises.map(shown => car_of(fresh, shown.promise.rescuer))
}

// Takes the place of a form that can't be saved, and says why.
pub view NoticeDialog(title: Str, why: Str, on.close) {
  <dialog.AlertDialog aria-label={title} on.close={on.close()}>
    <h2>{title}</h2>
    <p>{why}</p>
    <footer><button class="primary" on.click={on.close()}>"OK"</button></footer>
  </dialog.AlertDialog>
}

// `moved` is the group's report, if someone else has changed its place since the form was opened.
view ReportFields(plan: Plan, car: ShownCar, edit draft: Draft<ReportForm>, moved: Report? = none) {
  live spots = spots_from(plan, max(0, car.standing.position))

  <div class="stack" form-part={edit @draft.place}>
    // allow(old-index): the list always has just this one place.
    <PlaceFields plan={plan} spots={@spots} place={edit @draft.place[0]}/>

    // The form offers "Keep mine" and "Use theirs" below this, but can't put a place into words.
    if moved is some(theirs)
        and @draft.value()?.as_report() is some(mine)
        and @spots.has(mine.spot)
        and mine.describe_place(plan) != theirs.describe_place(plan) {
      <div class="alert warning">
        <ul class="places">
          <li>"Mine: " <b>{mine.describe_place(plan)}</b></li>
          <li>"Theirs: " <b>{theirs.describe_place(plan)}</b></li>
        </ul>
      </div>
    }
  </div>
  <Field
    label="How many are waiting for a ride?"
    type="number"
    value={edit @draft.waiting}
    required
  />
  <label>
    "How will drivers find you?"
    <textarea
      value={edit @draft.directions}
      placeholder="Lay-by just after junction 36, by the burger van"
    ></textarea>
  </label>
}

view PlaceFields(plan: Plan, spots: List<Spot>, edit place: Draft<Place>) {
  // A check-in or a change of route may take the chosen place off the list.
  live chosen = spots.find_where(spot => spot == @place.spot.value()) else -1

  <label>
    "Where are you waiting?"
    <select
      value={@chosen}
      on.change={@place.set(Place { spot: spots[value], minutes_past: none })}
    >
      if @chosen < 0 { <option value={-1} disabled>"Choose a place"</option> }
      for i, spot in spots key i { <option value={i}>{spot.describe(plan)}</option> }
    </select>
  </label>
  if @place.spot.value()?.is_on_road == true {
    <Field
      label="How many minutes' drive past the stop? (optional)"
      type="number"
      value={edit @place.minutes_past}
    />
  }
}

fn spots_from(plan: Plan, first: Int) -> List<Spot> {
  var spots = List<Spot>()
  for position in first..plan.ground() {
    spots.push(Spot { position, is_on_road: false })
    spots.push(Spot { position, is_on_road: true })
  }

  spots
}

pub view ResumeDialog(trip_id: Text, car: ShownCar, group: Group, on.close) {
  // Those who have been picked up have left their seats empty.
  live gone = min(car.standing.load.passengers, group.rescues.sum(rescue => rescue.fans))
  live waiting = calls.deciding_on(Int(group.report.waiting))

  <dialog.Dialog aria-label="Moving again" on.close={on.close()}>
    <h2>"Moving again"</h2>
    <p class="muted">"Any pickups that are on their way to you will be called off."</p>
    <ResumeForm
      key={@gone}
      before={car.standing.load}
      gone={@gone}
      on.resume={
        await Server.breakdowns.resume(
          trip_id, car.driver, group.request.breakdown_id, @waiting.seen, value,
        )
        on.close()
      }
      on.cancel={on.close()}
    />
  </dialog.Dialog>
}

// Draw this with a key, so that it starts over whenever more have gone.
view ResumeForm(before: Load, gone: Int, on.resume: Load, on.cancel) {
  var passengers: Int = before.passengers - gone
  var empty_seats: Int = before.empty_seats + gone

  <form on.submit={await on.resume(Load { passengers: @passengers, empty_seats: @empty_seats })}>
    <LoadFields passengers={edit @passengers} empty_seats={edit @empty_seats}/>
    <Buttons label="Rejoin the convoy" on.cancel={on.cancel()}/>
  </form>
}
