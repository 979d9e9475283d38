// The line under the tank, which says what's happening and offers the next step.
import ../advice { advise, report }
import ../family { Brood }
import ../keeper
import ./sons { Sons }

pub view Prompt() {
  <div class="prompt" tabindex="-1">
    <p role="status">
      if keeper.ended_brood is some(brood) {
        "{report(brood, keeper.tank)}"
      } else {
        "{advise(keeper.tank, keeper.shelter.flow)}"
      }
    </p>
    if keeper.ended_brood is some(brood) {
      // A choice or a question that's open about one father's sons doesn't pass to another's.
      <NextGeneration key={keeper.family.sire()} brood={brood}/>
    } else if keeper.tank.stage() == :building {
      <button class="primary" disabled={not keeper.tank.can_court()} on.click={keeper.court()}>
        "Bring in the female"
      </button>
    }
  </div>
}

view NextGeneration(brood: Brood) {
  var is_choosing = false

  if brood.sons.is_empty() {
    <button class="primary" on.click={keeper.try_again(brood)}>"Let him try again"</button>
  } else {
    <button class="primary" on.click={@is_choosing = true}>"Meet his sons"</button>
  }

  if @is_choosing { <Sons brood={brood} on.close={@is_choosing = false}/> }
}
