// The father, his sons and those who came before him.
import browser
import fields
import extra/data_table
import widgets/dialog
import ../family { Brood, Fish }
import ../keeper
import ../paint/portrait
import ../tank { clutch }
import ../traits { BubbleSize, Traits }

table weakness(size: BubbleSize) -> Str {
  :fine   => "Drips hardly matter to them, but they need very still water."
  :small  => "The current soon wears them out."
  :medium => "They need a little shelter from both drips and current."
  :large  => "A drip bursts many at once, so they need a roof."
  :huge   => "They shrug off the current, but one drip can wreck the raft."
}

pub fn habits(traits: Traits) -> Text { "{traits.shape.label} {traits.site.label.lower_ascii()}" }

pub view Description(traits: Traits) {
  <p class="description">
    <b>"{habits(traits)}."</b>
    <span>
      <b>"{traits.size.label} bubbles"</b>
      " that hold {traits.size.holds.with_noun("egg", "eggs")} each. {weakness(traits.size)}"
    </span>
  </p>
}

pub view Sons(brood: Brood, on.close) {
  live father = keeper.family.father.name

  // Another tab may change `brood` while the question is open, so the answer is about this copy.
  var in_question: Brood? = none

  // A task stops with its view, so the question goes if another tab settles it first.
  task ask_to_try_again {
    run while @in_question is not none

    seen = copy @in_question else return
    sons = if seen.sons.size == 1 { "son" } else { "sons" }
    question = "Give up {@father}'s {sons}?"
    if await dialog.confirm(question, accept: "Give up", is_destructive: true) {
      keeper.try_again(seen)
    }

    @in_question = none
  }

  <dialog.Dialog aria-label="His sons" class="sons" on.close={on.close()}>
    // The focus would otherwise start on the first son's button, where a stray key would raise him.
    <h2 tabindex="-1" autofocus>"Which of {@father}'s sons will build next?"</h2>
    <p class="muted">
      "{brood.hatched} hatched. It takes 11 for a choice of two sons, and 21 for three."
    </p>
    <div class="choices">
      for son in brood.sons key son { <Son son={son}/> }
    </div>
    <footer>
      <button class="ghost" on.click={@in_question = brood}>"Let {@father} try again"</button>
      <button on.click={on.close()}>"Back to the tank"</button>
    </footer>
  </dialog.Dialog>
}

view Son(son: Fish) {
  <article>
    <canvas width="540" height="450" aria-hidden="true" on.mount={draw_son(element, son)}></canvas>
    <h3>{son.name}</h3>
    <Description traits={son.traits}/>
    <button class="primary" on.click={keeper.hand_over(son)}>"Raise {son.name}"</button>
  </article>
}

fn draw_son(canvas: HTMLCanvasElement, son: Fish) {
  pen = canvas.get_context("2d") else return
  portrait.draw(pen, son.traits, keeper.family.generation() + 1)
}

data Row { generation: Int, name: Text, bubbles: Text, raft: Text, hatched: Int }
Row is fields.Fields

action start_new_line() {
  skip if running

  detail =
    "This forgets every father so far, any sons on offer, the logbook, and any eggs in the tank."
  if await dialog.confirm(
    "Start a new line?",
    detail: detail,
    accept: "Start again",
    is_destructive: true,
  ) {
    keeper.start_new_line()
  }
}

pub view Forebears() {
  live rows = List.filled_by(keeper.family.forebears.size, i => {
    forebear = keeper.family.forebears[i]
    traits = forebear.fish.traits
    Row {
      generation: i + 1,
      name: forebear.fish.name,
      bubbles: traits.size.label,
      raft: habits(traits),
      hatched: forebear.hatched,
    }
  })

  live columns = [
    data_table.column("name", "Father"),
    data_table.column("bubbles", "Bubbles", sortable: false),
    data_table.column("raft", "Raft"),
    data_table.column("generation", "Generation", numeric: true),
    data_table.column("hatched", "Hatched, of {clutch}", numeric: true),
  ]
  live table = data_table.table(@rows, row => "{row.generation}", @columns, is_paged: false)

  <section class="forebears">
    <header>
      <h2>"The fathers before him"</h2>
      <button class="ghost small" on.click={start_new_line()}>"Start a new line"</button>
    </header>
    <data_table.Table table={@table} label="The fathers before him" style.max-height="28rem"/>
  </section>
}
