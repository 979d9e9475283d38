import ./views/controls { Controls }
import ./views/glass { Glass }

view Page() {
  <main class="dark">
    <header>
      <h1>"The Bubble Nest Father"</h1>
    </header>
    <div class="stage">
      <Glass/>
      <Controls/>
    </div>
  </main>
}
