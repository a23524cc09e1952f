// Lets people paint the pasture, with a pointer or from the keyboard.
import ../classroom
import ../drawing/geometry { Point }
import ../rules/field { Sheep, step_from }
import ../rules/plan { letter }
import ./pasture { Pasture }

var cursor: Sheep = 0

fn point_of(event: PointerEvent) -> Point {
  Point { x: event.x, y: event.y } * (geometry.width / event.width)
}

fn put_brush_down(event: PointerEvent) {
  if event.button != 0 { return }
  classroom.begin_stroke(event.id, point_of(event))
  @cursor = geometry.sheep_at(point_of(event)) else @cursor
}

fn move_brush(event: PointerEvent) { classroom.extend_stroke(event.id, point_of(event)) }

fn press(event: KeyEvent) {
  if event.ctrl or event.alt or event.meta { return }
  match event.key {
    "ArrowLeft" => @cursor = step_from(@cursor, -1, 0)
    "ArrowRight" => @cursor = step_from(@cursor, 1, 0)
    "ArrowUp" => @cursor = step_from(@cursor, 0, -1)
    "ArrowDown" => @cursor = step_from(@cursor, 0, 1)
    " " | "Enter" => if not event.repeat { classroom.flip(@cursor) }
    else => return
  }

  event.prevent_default()
}

fn describe(sheep: Sheep) -> Text {
  "Row {field.row_of(sheep) + 1}, sheep {field.column_of(sheep) / 2 + 1}: "
    + "{classroom.flock.colors[sheep].name}, in district {letter(classroom.plan.homes[sheep])}"
}

pub view Easel() {
  <div
    class="easel"
    role="application"
    aria-label="The pasture. Move with the arrow keys, and press Space to paint a sheep."
    tabindex="0"
    on.keydown={press(event)}
    on.pointerdown={put_brush_down(event)}
    on.pointermove={move_brush(event)}
    on.pointerup={classroom.end_stroke()}
    on.pointercancel={classroom.end_stroke()}
    on.blur={classroom.end_stroke()}
  >
    <Pasture><path class="cursor" d={geometry.patches_path([@cursor])}/></Pasture>
    <p class="sr-only" aria-live="polite">{describe(@cursor)}</p>
  </div>
}
