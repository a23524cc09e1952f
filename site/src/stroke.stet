// The stroke of the brush that's under way, on the flock or on a draft. It says which sheep the
// brush has crossed and leaves the marking to others, so nothing here can change a vote.
import ./drawing/geometry { Point }
import ./rules/field { Sheep }
import ./rules/flock { Color }

// Paint gives every sheep that it crosses one color. Chalk gives each to the draft's picked
// district, which may change on the way.
pub type Ink = paint(Color) | chalk

pub data Dab { ink: Ink, crossed: List<Sheep> }

type Stroke { pointer: Int, ink: Ink, tip: Point, has_changed: Bool = false }

var under_way: Stroke? = none

pub live is_painting = @under_way?.ink is some(:paint(_))

pub fn begin(pointer: Int, ink: Ink, tip: Point) { @under_way = Stroke { pointer, ink, tip } }

// Returns none if this pointer isn't making a stroke.
pub fn extend(pointer: Int, tip: Point) -> Dab? {
  stroke = try copy @under_way
  if stroke.pointer != pointer { return none }
  @under_way = Stroke { ..stroke, tip }
  Dab { ink: stroke.ink, crossed: geometry.sheep_along(stroke.tip, tip) }
}

// A stroke is one step for Undo, from when it first changes something. This returns true for that
// change, and false for the rest.
pub fn note_change() -> Bool {
  stroke = copy @under_way else return true
  @under_way = Stroke { ..stroke, has_changed: true }
  not stroke.has_changed
}

// Any other change to the flock or the draft ends the stroke, or else Undo would mix the two.
pub fn end() { @under_way = none }
