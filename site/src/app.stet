import ./views/figures
import ./views/pasture { Pasture }

view Page() {
  <main class="light">
    <figures.Definitions/>
    <header class="masthead">
      <hgroup>
        <h1>"Fences Decide the Election"</h1>
        <p>
          "Every sheep votes for its own color, and every fenced district elects one councilor."
        </p>
      </hgroup>
    </header>
    <div class="field">
      <Pasture/>
    </div>
  </main>
}
