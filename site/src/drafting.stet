// The state of the open draft. It can't reach the page's lesson, so nothing here can change a vote
// or a result.
import extra/undo { History }
import ./address
import ./rules/draft { Draft }
import ./rules/field { Sheep }
import ./rules/plan { District, Plan }
import ./stroke

pub var draft: Draft? = address.read_draft()
pub var picked: District = 0
pub var history = History<Draft>.new()

pub live is_open = @draft is not none

pub fn open(plan: Plan) { @draft = Draft(plan) }

pub fn close() {
  stroke.end()
  @draft = none
  @picked = 0
  @history.clear()
}

pub fn pick(district: District) { @picked = district }

fn change(make_change: fn(edit Draft)) {
  stroke.end()
  var next = copy @draft else return
  @history.change(edit next, make_change)
  @draft = next
}

pub fn give(sheep: Sheep) {
  district = @picked
  change(it => it.give(sheep, district))
}

pub fn clear() { change(it => it.clear()) }

pub fn give_in_stroke(crossed: [Sheep]) {
  before = @draft else return
  var drawn = copy before
  for sheep in crossed { drawn.give(sheep, @picked) }
  if drawn != before and stroke.note_change() { @history.record(before) }
  @draft = drawn
}

pub fn undo() {
  stroke.end()
  if edit @draft is some(open_draft) { @history.undo(edit open_draft) }
}

pub fn redo() {
  stroke.end()
  if edit @draft is some(open_draft) { @history.redo(edit open_draft) }
}
