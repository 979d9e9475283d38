// The line over the sand, which says what's happening and offers the next step.
import ../keeper

pub view Prompt() {
  <div class="prompt" tabindex="-1">
    if keeper.tank.stage() == :building {
      <button class="primary" disabled={not keeper.tank.can_court()} on.click={keeper.court()}>
        "Bring in the female"
      </button>
    }
  </div>
}
