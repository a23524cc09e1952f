import ./views/council { Council }
import ./views/figures
import ./views/goals { Goals, PlanCaption }
import ./views/pasture { Pasture }

view Page() {
  <main class="light">
    <figures.Definitions/>
    <div class="field">
      <hgroup>
        <h1>"Fences Decide the Election"</h1>
        <p>
          "Every sheep votes for its own color, and every fenced district elects one councilor. "
          "Pick a goal, and watch the same ballots elect a different council."
        </p>
      </hgroup>
      <Goals/>
      <PlanCaption/>
      <Pasture/>
    </div>
    <div class="results">
      <Council/>
    </div>
  </main>
}
