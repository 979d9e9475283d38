import widgets/dialog
import widgets/toasts
import ./family { Family }
import ./keeper
import ./logbook { Logbook }
import ./seeds { RandomSeeds, Seeds }
import ./views/controls { Controls }
import ./views/description { Description }
import ./views/egg_count { EggCount }
import ./views/entries { Entries }
import ./views/forebears { Forebears }
import ./views/gauges { Gauges }
import ./views/glass { Glass }
import ./views/mind { Mind }
import ./views/prompt { Prompt }

with Seeds = RandomSeeds {}

// The page gives up no sons, and doesn't empty the logbook, unless the keeper has agreed.
claim before keeper.try_again(brood) { brood.sons.is_empty() or dialog.confirm returned true }
claim before keeper.start_new_line() { dialog.confirm returned true }
claim never uses Family.try_again except [keeper.try_again]
claim never uses Family.start_new_line except [keeper.start_new_line]

// Only time passing in the tank can write an entry.
claim never uses Logbook.add except [keeper.pass_time]

view Page() {
  <main class="dark">
    <header>
      <h1>"The Bubble Nest Father"</h1>
      <p class="hint">"Tap the water to call him over."</p>
    </header>
    <div class="stage">
      <Glass/>
      <Prompt/>
      <Controls/>
    </div>
    <aside>
      <FatherCard/>
      <EggCount/>
      <Mind/>
    </aside>
    if not keeper.family.forebears.is_empty() { <Forebears/> }
    <Entries/>
    <dialog.ConfirmDialog/>
    <toasts.ToastList/>
  </main>
}

view FatherCard() {
  <section class="father">
    <h2>
      <span>{keeper.family.father.name}</span> <small>
        "generation {keeper.family.generation()}"
      </small>
    </h2>
    <Description traits={keeper.tank.traits}/>
    <Gauges/>
  </section>
}
