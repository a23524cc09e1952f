import widgets/shortcuts
import ./classroom
import ./views/council { Council }
import ./views/easel { Easel }
import ./views/exercises { Exercises }
import ./views/figures
import ./views/goals { Goals, PlanCaption }
import ./views/heap { HeapOfPlans }
import ./views/lineup { Lineup }
import ./views/returns { Returns }
import ./views/toolbar { Toolbar }

type Edit = undo | redo

const commands = [
  shortcuts.Command { id: Edit.undo, label: "Undo", keys: "mod+z" },
  shortcuts.Command { id: Edit.redo, label: "Redo", keys: "mod+shift+z" },
]

var listener = shortcuts.Listener()

fn press(event: KeyEvent) {
  match @listener.press(event, commands) else return {
    :undo => classroom.undo_painting()
    :redo => classroom.redo_painting()
  }
}

view Page() {
  <main class="light" on.keydown={press(event)}>
    <figures.Definitions/>
    <div class="field">
      <hgroup>
        <h1>"Fences Decide the Election"</h1>
        <p>
          "Every sheep votes for its own color, and every fenced district elects one councilor. "
          "Pick a goal, and watch the same ballots elect a different council."
        </p>
      </hgroup>
      <Goals/>
      <PlanCaption/>
      <Easel/>
      <Toolbar/>
    </div>
    <div class="results">
      <Council/>
      <Lineup/>
      <HeapOfPlans/>
    </div>
    <Exercises/>
    <Returns/>
    <p class="sharing">
      "This page's address holds your flock, so bookmark it or send it to your class. "
      "In every plan, each district is in one piece, and their sizes differ by one sheep at most."
    </p>
  </main>
}
