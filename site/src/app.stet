import widgets/shortcuts
import ./address
import ./classroom
import ./drafting
import ./rules/leaders { Leaders }
import ./rules/lesson { Lesson }
import ./views/council { Council }
import ./views/easel { Easel }
import ./views/exercises { Exercises }
import ./views/figures
import ./views/goals { Goals, PlanCaption }
import ./views/heap { HeapOfPlans }
import ./views/lineup { Lineup }
import ./views/returns { Returns }
import ./views/toolbar { Toolbar }

// Changing fences never changes a vote. A lesson's flock is kept in its leaders, so it only gets
// other votes by getting new ones. No control or task may cause that, apart from those for
// painting. Besides those, the page opens with a flock, and `divide_into` is proved to keep the one
// it has.
claim never uses Leaders.new except [
  easel.press, easel.put_brush_down, easel.move_brush, easel.lift_brush, toolbar.FlockButtons,
  toolbar.UndoButtons, undo_or_redo, address.read_lesson, Lesson.divide_into,
]

// Only putting up a draft changes the class's own plan, once the address has been read. A lesson's
// other methods are proved to leave it alone.
claim never uses Lesson.keep_as_own except [classroom.put_up_draft, address.read_lesson]

type Edit = undo | redo

const commands = [
  shortcuts.Command { id: Edit.undo, label: "Undo", keys: "mod+z" },
  shortcuts.Command { id: Edit.redo, label: "Redo", keys: "mod+shift+z" },
]

var listener = shortcuts.Listener()

fn undo_or_redo(event: KeyEvent) {
  match @listener.press(event, commands) else return {
    :undo => classroom.undo()
    :redo => classroom.redo()
  }
}

view Page() {
  <main
    class="light"
    class.drafting={drafting.is_open}
    style.min-height="{easel.least_page_height else 0.0}px"
    on.keydown={undo_or_redo(event)}
  >
    <figures.Definitions/>
    <div class="field">
      <hgroup>
        <h1>"Fences Decide the Election"</h1>
        <p>
          "Every sheep votes for its own color, and every fenced district elects one councilor. "
          "Pick a goal, and watch the same ballots elect a different council."
        </p>
      </hgroup>
      <Goals/>
      <PlanCaption/>
      <Easel/>
      <Toolbar/>
    </div>
    <div class="results">
      <Council/>
      <Lineup/>
      <HeapOfPlans/>
    </div>
    <Exercises/>
    <Returns/>
    <p class="sharing">
      "This page's address holds your flock and fences, so bookmark it or send it to your class. "
      "In every plan, each district is in one piece, and their sizes differ by one sheep at most."
    </p>
  </main>
}
