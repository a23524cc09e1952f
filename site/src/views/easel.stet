// Lets people paint the pasture or draw on a draft, with a pointer or from the keyboard.
import browser
import page
import ../classroom
import ../drafting
import ../drawing/geometry { Point }
import ../rules/field { Sheep, step_from }
import ../rules/plan { District, district_lettered, letter }
import ./pasture { Pasture }

// How many pixels a finger or a mouse may slip before it counts as dragging.
const tap_slack = 10.0
const click_slack = 4.0

var cursor: Sheep = 0

// The press of a pointer that hasn't been dragged yet. A finger may be starting a pinch, so it
// paints only once it lifts or drags.
var resting: PointerEvent? = none

// The page mustn't get shorter under the brush. If it's scrolled to its end, the pasture would
// slide.
pub var least_page_height: F64? = none

// A finger that landed on a draft mustn't paint when it lifts, if the draft has closed meanwhile.
task forget_resting_pointer {
  restart on drafting.is_open

  @resting = none
}

// Two fingers are a pinch, wherever on the page they are. A touch is heard just after its pointer
// goes down, so this stops the finger that has landed as well as any that was painting.
fn watch_for_pinches() {
  document.on_touchstart(event => if event.touches.size > 1 { let_go() })
}

fn point_of(event: PointerEvent) -> Point {
  Point { x: event.x, y: event.y } * (geometry.width / event.width)
}

fn paint_from(down: PointerEvent) {
  place = point_of(down)
  if drafting.is_open {
    drafting.begin_stroke(down.id, place)
  } else {
    classroom.begin_stroke(down.id, place)
  }

  @cursor = geometry.sheep_at(place) else @cursor
}

fn put_brush_down(event: PointerEvent) {
  if event.button != 0 { return }
  @resting = event
  @least_page_height = page.rect("main")?.height
  if not event.touch { paint_from(event) }
}

fn move_brush(event: PointerEvent) {
  if @resting is some(down) and down.id == event.id {
    pixels = (event.client_x - down.client_x).hypot(event.client_y - down.client_y)
    if pixels <= if down.touch { tap_slack } else { click_slack } { return }
    if down.touch { paint_from(down) }
    @resting = none
  }

  classroom.extend_stroke(event.id, point_of(event))
  drafting.extend_stroke(event.id, point_of(event))
}

fn lift_brush(event: PointerEvent) {
  if @resting is some(down) and down.id == event.id and down.touch { paint_from(down) }
  let_go()
}

fn let_go() {
  @resting = none
  @least_page_height = none
  end_stroke()
}

fn end_stroke() {
  classroom.end_stroke()
  drafting.end_stroke()
}

fn press(event: KeyEvent) {
  if event.ctrl or event.alt or event.meta { return }
  match event.key {
    "ArrowLeft" => @cursor = step_from(@cursor, -1, 0)
    "ArrowRight" => @cursor = step_from(@cursor, 1, 0)
    "ArrowUp" => @cursor = step_from(@cursor, 0, -1)
    "ArrowDown" => @cursor = step_from(@cursor, 0, 1)
    " " | "Enter" => if not event.repeat { mark(@cursor) }
    else => drafting.pick(district_typed(event.key) else return)
  }

  event.prevent_default()
}

fn mark(sheep: Sheep) {
  if drafting.is_open { drafting.give(sheep) } else { classroom.flip(sheep) }
}

fn district_typed(key: Str) -> District? {
  if key.size != 1 { return none }
  district_lettered(key.upper_ascii()[0], try drafting.draft?.district_count)
}

fn describe(sheep: Sheep) -> Text {
  "Row {field.row_of(sheep) + 1}, sheep {field.column_of(sheep) / 2 + 1}: "
    + "{classroom.flock.colors[sheep].name}, in {whereabouts(sheep)}"
}

fn whereabouts(sheep: Sheep) -> Text {
  if drafting.draft is some(draft) {
    return "district {letter(draft.homes[sheep] else return "no district")}"
  }

  "district {letter(classroom.plan.homes[sheep])}"
    + if classroom.bell_wearers.has(sheep) { ", wearing the bell" } else { "" }
}

table space_does(is_drafting: Bool) -> Str {
  false => "paint a sheep"
  true  => "give a sheep to the picked district. Type a letter to pick one"
}

pub view Easel() {
  <div
    id="easel"
    class="easel"
    role="application"
    aria-label="The pasture. Move with the arrow keys, and press Space to {space_does(drafting.is_open)}."
    tabindex="0"
    on.mount={watch_for_pinches()}
    on.keydown={press(event)}
    on.pointerdown={put_brush_down(event)}
    on.pointermove={move_brush(event)}
    on.pointerup={lift_brush(event)}
    on.pointercancel={let_go()}
    on.blur={end_stroke()}
  >
    <Pasture><path class="cursor" d={geometry.patches_path([@cursor])}/></Pasture>
    <p class="sr-only" aria-live="polite">{describe(@cursor)}</p>
  </div>
}
