import ./views/controls { Controls }
import ./views/gauges { Gauges }
import ./views/glass { Glass }

view Page() {
  <main class="dark">
    <header>
      <h1>"The Bubble Nest Father"</h1>
    </header>
    <div class="stage">
      <Glass/>
      <Controls/>
    </div>
    <aside>
      <section><Gauges/></section>
    </aside>
  </main>
}
