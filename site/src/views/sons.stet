// The choice of a son to take over, or of another try.
import browser
import widgets/dialog
import ../family { Brood, Fish }
import ../keeper
import ../paint/portrait
import ./description { Description }

pub view Sons(brood: Brood, on.close) {
  live fathers_name = keeper.family.father.name

  // Another tab may change `brood` while the question is open, so the answer is about this copy.
  var in_question: Brood? = none

  // A task stops with its view, so the question goes if another tab settles it first.
  task ask_to_try_again {
    run while @in_question is not none

    seen = copy @in_question else return
    sons = if seen.sons.size == 1 { "son" } else { "sons" }
    question = "Give up {@fathers_name}'s {sons}?"
    if await dialog.confirm(question, accept: "Give up", is_destructive: true) {
      keeper.try_again(seen)
    }

    @in_question = none
  }

  <dialog.Dialog aria-label="His sons" class="sons" on.close={on.close()}>
    // The focus would otherwise start on the first son's button, where a stray key would raise him.
    <h2 tabindex="-1" autofocus>"Which of {@fathers_name}'s sons will build next?"</h2>
    <p class="muted">
      "{brood.hatched} hatched. It takes 11 for a choice of two sons, and 21 for three."
    </p>
    <div class="choices">
      for son in brood.sons key son { <Son son={son}/> }
    </div>
    <footer>
      <button class="ghost" on.click={@in_question = brood}>"Let {@fathers_name} try again"</button>
      <button on.click={on.close()}>"Back to the tank"</button>
    </footer>
  </dialog.Dialog>
}

view Son(son: Fish) {
  <article>
    <canvas width="540" height="450" aria-hidden="true" on.mount={draw_son(element, son)}></canvas>
    <h3>{son.name}</h3>
    <Description traits={son.traits}/>
    <button class="primary" on.click={keeper.hand_over(son)}>"Raise {son.name}"</button>
  </article>
}

fn draw_son(canvas: HTMLCanvasElement, son: Fish) {
  pen = canvas.get_context("2d") else return
  portrait.draw(pen, son.traits, keeper.family.generation() + 1)
}
