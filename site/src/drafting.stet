// The state of the open draft. It can't reach the page's lesson, so nothing here can change a vote
// or a result.
import extra/undo { History }
import ./address
import ./drawing/geometry { Point }
import ./rules/draft { Draft }
import ./rules/field { Sheep }
import ./rules/plan { District, Plan }

// A stroke is one step for Undo, from when it first changes something.
type Stroke { pointer: Int, tip: Point, is_recorded: Bool = false }

pub var draft: Draft? = address.read_draft()
pub var picked: District = 0
pub var history = History<Draft>.new()
var stroke: Stroke? = none

pub live is_open = @draft is not none

pub fn open(plan: Plan) { @draft = Draft(plan) }

pub fn close() {
  end_stroke()
  @draft = none
  @picked = 0
  @history.clear()
}

pub fn pick(district: District) { @picked = district }

fn change(make_change: fn(edit Draft)) {
  end_stroke()
  var next = copy @draft else return
  @history.change(edit next, make_change)
  @draft = next
}

pub fn give(sheep: Sheep) {
  district = @picked
  change(it => it.give(sheep, district))
}

pub fn clear() { change(it => it.clear()) }

pub fn begin_stroke(pointer: Int, tip: Point) {
  if geometry.sheep_at(tip) is none { return }
  @stroke = Stroke { pointer, tip }
  extend_stroke(pointer, tip)
}

pub fn extend_stroke(pointer: Int, tip: Point) {
  current = @stroke else return
  before = @draft else return
  if current.pointer != pointer { return }

  var drawn = copy before
  for sheep in geometry.sheep_along(current.tip, tip) { drawn.give(sheep, @picked) }
  if drawn != before and not current.is_recorded { @history.record(before) }
  @stroke = Stroke { pointer, tip, is_recorded: current.is_recorded or drawn != before }
  @draft = drawn
}

pub fn end_stroke() { @stroke = none }

pub fn undo() {
  end_stroke()
  if edit @draft is some(open_draft) { @history.undo(edit open_draft) }
}

pub fn redo() {
  end_stroke()
  if edit @draft is some(open_draft) { @history.redo(edit open_draft) }
}
