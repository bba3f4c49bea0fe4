// The dialog in which a group's place, number or directions are changed.
import calls { Edit }
import editing { Draft }
import widgets/dialog
import ../../share/breakdown { Report, ReportForm, ask_about_promises }
import ../../share/plan { Plan }
import ../../src/board { ShownCar }
import ../../src/breakdowns
import ../../src/groups { Group }
import ../../src/trips { ShownTrip }
import ./breakdown_forms { ReportFields, spots_open_to }
import ./car_parts { car_of }
import ./layout { Buttons }

// `on.aboard` hears that some of the fans left in a promised car, and so nothing was saved.
pub view UpdateDialog(trip: ShownTrip, car: ShownCar, group: Group, on.aboard, on.close) {
  live saved = group.report.as_form(trip.plan)
  var draft = Draft.of(@saved)
  live route = calls.deciding_on(trip.plan.stop_ids())

  // There are none until a save is refused. They don't follow the board, so none is added unread.
  var cars_to_ask_about: List<ShownCar> = []

  fn save(ruled_out: List<Text>, change: Edit<ReportForm>) {
    await Server.breakdowns.update(
      trip.id, car.driver, group.request.breakdown_id, @route.seen, ruled_out, change,
    ) catch e {
      if e.code == ask_about_promises {
        @cars_to_ask_about = await cars_fetching(trip.id, car.driver)
      }

      fail e
    }

    on.close()
  }

  <dialog.Dialog aria-label="Update the breakdown" on.close={on.close()}>
    <h2>"Update the breakdown"</h2>
    <form edits={edit @draft} key={group.request.breakdown_id} on.submit={await save([], form)}>
      <ReportFields plan={trip.plan} car={car} draft={edit @draft}>
        <PlaceClash plan={trip.plan} car={car} theirs={group.report} entered={@draft.value()}/>
      </ReportFields>
      <SaveOrAsk
        cars={@cars_to_ask_about}
        waiting={group.report.waiting}
        entered={@draft.waiting.value()}
        on.yes={on.aboard()}
        on.cancel={on.close()}
      >
        view no_button() {
          <button
            type="button"
            on.click={await save(@cars_to_ask_about.map(it => it.driver), form)}
          >
            "No"
          </button>
        }
      </SaveOrAsk>
    </form>
  </dialog.Dialog>
}

// ## Two people who change the place

// The form offers "Keep mine" and "Use theirs" below this, but can't put a place into words.
view PlaceClash(plan: Plan, car: ShownCar, theirs: Report, entered: ReportForm?) {
  live saved_place = theirs.as_form(plan).place
  var first_place = @saved_place
  var has_moved = false

  // A group that's moved and then moved back may still clash with what's been entered.
  task watch_place {
    restart on @saved_place

    if @saved_place != @first_place { @has_moved = true }
  }

  if @has_moved
      and entered?.as_report() is some(mine)
      and spots_open_to(plan, car).has(mine.spot)
      and mine.describe_place(plan) != theirs.describe_place(plan) {
    <div class="alert warning">
      <ul class="places">
        <li>"Mine: " <b>{mine.describe_place(plan)}</b></li>
        <li>"Theirs: " <b>{theirs.describe_place(plan)}</b></li>
      </ul>
    </div>
  }
}

// ## A lower number

// This asks the server, which may know of a promise that the screen hasn't had.
fn cars_fetching(trip_id: Str, stranded: Str) -> List<ShownCar> {
  fresh = await Server.board.get(trip_id)
  group = fresh.groups.first_where(it => it.driver == stranded) else return []
  group.promises.map(shown => car_of(fresh, shown.promise.rescuer))
}

// The end of the form. While there are cars to ask about and a lower number is entered, the
// question takes the place of Save. "No" saves the form, so the view that has the form supplies
// that button.
view SaveOrAsk(
  cars: List<ShownCar>,
  waiting: Int,
  entered: Int?,
  no_button: view(),
  on.yes,
  on.cancel,
) {
  live fewer = waiting - (entered else waiting)

  if @fewer > 0 and not cars.is_empty() {
    names = cars.map(it => "{it.name}'s car").join(" or ")
    <p class="alert warning question">"That's {@fewer} fewer. Did any of them leave in {names}?"</p>

    // Neither answer is a submit button, so that Enter in a field doesn't give one.
    <footer>
      <button type="button" on.click={on.yes()}>"Yes"</button>
      no_button()
      <button type="button" class="ghost" on.click={on.cancel()}>"Cancel"</button>
    </footer>
  } else {
    <Buttons label="Save" on.cancel={on.cancel()}/>
  }
}
