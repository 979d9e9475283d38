import ./views/controls { Controls }
import ./views/egg_count { EggCount }
import ./views/gauges { Gauges }
import ./views/glass { Glass }
import ./views/mind { Mind }
import ./views/prompt { Prompt }

view Page() {
  <main class="dark">
    <header>
      <h1>"The Bubble Nest Father"</h1>
    </header>
    <div class="stage">
      <Glass/>
      <Prompt/>
      <Controls/>
    </div>
    <aside>
      <section><Gauges/></section>
      <EggCount/>
      <Mind/>
    </aside>
  </main>
}
