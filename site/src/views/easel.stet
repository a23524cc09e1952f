// Lets people paint the pasture or draw on a draft, with a pointer or from the keyboard.
import browser
import page
import ../classroom
import ../drafting
import ../drawing/geometry { Point }
import ../rules/field { Sheep, step_from }
import ../rules/plan { District, district_lettered, letter }
import ../stroke { Ink }
import ./pasture { Pasture }

// How many pixels a finger or a mouse may slip before it counts as dragging.
const tap_slack = 10.0
const click_slack = 4.0

// A finger may be starting a pinch, so it marks nothing until it lifts or drags. A mouse or a pen
// marks its first sheep as it goes down.
type Press = waiting_finger(down: PointerEvent) | marked_click(down: PointerEvent)

var cursor: Sheep = 0

// The latest press, until it has been dragged.
var undragged: Press? = none

// The page mustn't get shorter under the brush. If it's scrolled to its end, the pasture would
// slide.
pub var least_page_height: F64? = none

// A finger that landed on a draft mustn't paint when it lifts, if the draft has closed meanwhile.
task forget_undragged_press {
  restart on drafting.is_open

  @undragged = none
}

// Two fingers are a pinch, wherever on the page they are. A touch is heard just after its pointer
// goes down, so this stops the finger that has landed as well as any that was painting.
fn watch_for_pinches() {
  document.on_touchstart(event => if event.touches.size > 1 { let_go() })
}

fn point_of(event: PointerEvent) -> Point {
  Point { x: event.x, y: event.y } * (geometry.width / event.width)
}

fn pixels_between(from: PointerEvent, to: PointerEvent) -> F64 {
  (to.client_x - from.client_x).hypot(to.client_y - from.client_y)
}

// A stroke of paint has the color that its first sheep didn't.
fn begin_stroke(down: PointerEvent) {
  sheep = geometry.sheep_at(point_of(down)) else return
  ink: Ink = if drafting.is_open { :chalk } else { :paint(classroom.flock.colors[sheep].other()) }
  stroke.begin(down.id, ink, point_of(down))
  extend_stroke(down)
  @cursor = sheep
}

fn extend_stroke(event: PointerEvent) {
  dab = stroke.extend(event.id, point_of(event)) else return
  match dab.ink {
    :paint(color) => classroom.paint_in_stroke(dab.crossed, color)
    :chalk => drafting.give_in_stroke(dab.crossed)
  }
}

fn put_brush_down(event: PointerEvent) {
  if event.button != 0 { return }
  @least_page_height = page.rect("main")?.height
  if event.touch {
    @undragged = :waiting_finger(event)
  } else {
    @undragged = :marked_click(event)
    begin_stroke(event)
  }
}

fn move_brush(event: PointerEvent) {
  match @undragged {
    some(:waiting_finger(down)) if down.id == event.id => {
      if pixels_between(down, event) <= tap_slack { return }
      begin_stroke(down)
      @undragged = none
    }
    some(:marked_click(down)) if down.id == event.id => {
      if pixels_between(down, event) <= click_slack { return }
      @undragged = none
    }
    else => {}
  }

  extend_stroke(event)
}

fn lift_brush(event: PointerEvent) {
  if @undragged is some(:waiting_finger(down)) and down.id == event.id { begin_stroke(down) }
  let_go()
}

// The pointer has lifted, or the browser or a pinch has taken it over.
fn let_go() {
  @undragged = none
  @least_page_height = none
  stroke.end()
}

// A stroke mustn't hold up the search once the class has turned to something else. But the pointer
// may still be down, so this doesn't let go: the page keeps its height, and a finger may yet tap.
fn lose_focus() { stroke.end() }

fn press(event: KeyEvent) {
  if event.ctrl or event.alt or event.meta { return }
  match event.key {
    "ArrowLeft" => @cursor = step_from(@cursor, -1, 0)
    "ArrowRight" => @cursor = step_from(@cursor, 1, 0)
    "ArrowUp" => @cursor = step_from(@cursor, 0, -1)
    "ArrowDown" => @cursor = step_from(@cursor, 0, 1)
    " " | "Enter" => if not event.repeat { mark(@cursor) }
    else => drafting.pick(district_typed(event.key) else return)
  }

  event.prevent_default()
}

fn mark(sheep: Sheep) {
  if drafting.is_open { drafting.give(sheep) } else { classroom.flip(sheep) }
}

fn district_typed(key: Str) -> District? {
  if key.size != 1 { return none }
  district_lettered(key.upper_ascii()[0], try drafting.draft?.district_count)
}

fn describe(sheep: Sheep) -> Text {
  "Row {field.row_of(sheep) + 1}, sheep {field.column_of(sheep) / 2 + 1}: "
    + "{classroom.flock.colors[sheep].name}, in {whereabouts(sheep)}"
}

fn whereabouts(sheep: Sheep) -> Text {
  if drafting.draft is some(draft) {
    return "district {letter(draft.homes[sheep] else return "no district")}"
  }

  "district {letter(classroom.plan.homes[sheep])}"
    + if classroom.bell_wearers.has(sheep) { ", wearing the bell" } else { "" }
}

table space_does(is_drafting: Bool) -> Str {
  false => "paint a sheep"
  true  => "give a sheep to the picked district. Type a letter to pick one"
}

pub view Easel() {
  <div
    id="easel"
    class="easel"
    role="application"
    aria-label="The pasture. Move with the arrow keys, and press Space to {space_does(drafting.is_open)}."
    tabindex="0"
    on.mount={watch_for_pinches()}
    on.keydown={press(event)}
    on.pointerdown={put_brush_down(event)}
    on.pointermove={move_brush(event)}
    on.pointerup={lift_brush(event)}
    on.pointercancel={let_go()}
    on.blur={lose_focus()}
  >
    <Pasture><path class="cursor" d={geometry.patches_path([@cursor])}/></Pasture>
    <p class="sr-only" aria-live="polite">{describe(@cursor)}</p>
  </div>
}
