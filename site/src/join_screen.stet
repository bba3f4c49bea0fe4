// Where a trip's link leads. A visitor signs in first, and then comes back here.
import router
import ../../src/travelers
import ./layout { Shell }
import ./trip_header { Scoreboard }

view JoinScreen(code: Text) at "/join/{code}" in Shell {
  live invitation = await Server.travelers.invitation(code)
  live plan = @invitation.plan

  <title>"Away at {@plan.opponent}"</title>
  <div class="form-page stack">
    <Scoreboard plan={@plan} is_over={@invitation.is_over}/>
    <div class="card stack">
      <h2>"The road"</h2>
      <p>{@plan.names_by_position().join(" → ")}</p>
      if @invitation.is_over and not @invitation.has_joined {
        <p class="alert">"It's too late to join this trip."</p>
      } else {
        <p class="muted">
          "Join to follow the convoy. If you're driving, you can then add your car."
        </p>
        <button
          class="primary"
          on.click={
            trip_id = await Server.travelers.join(code)
            router.replace("/trips/{trip_id}")
          }
        >
          if @invitation.has_joined { "Open the board" } else { "Join this trip" }
        </button>
      }
    </div>
  </div>
}
