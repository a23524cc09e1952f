// The page's state, apart from an open draft's. The rules for changing it are in rules/lesson.stet.
import router
import extra/undo { History }
import ./address
import ./drafting
import ./rules/election { tiebreakers }
import ./rules/field { Sheep }
import ./rules/flock { Color, Flock }
import ./rules/goal { Goal }
import ./rules/haystack { Haystack }
import ./rules/lining_up { line_up }
import ./rules/patterns { Pattern }
import ./rules/plan { District, DistrictCount }
import ./stroke
import ./tab_storage

pub var lesson = address.read_lesson(tab_storage.read_found())
var history = History<Flock>.new()
var pointed_line: Int? = none
var written_link: Text? = none

// The lesson changes with every slice of the search, and these spare the views most of that.
pub live flock = @lesson.flock()
pub live plan = @lesson.plan()
pub live election = @lesson.election()
pub live own_plan = @lesson.own_plan()
live sample = @lesson.sample
live card_plans = @lesson.leaders.plans()

pub live haystack = Haystack(@flock, @sample)
pub live lines = line_up(@flock, @plan)
pub live bell_wearers = tiebreakers(@flock, @plan)

pub live pointed_district: District? = if @pointed_line is some(row) {
  @lines.get(row)?.district
} else {
  none
}

// The fences are held behind a draft, which has as many districts as they do.
tested claim if drafting.draft is some(draft) {
  @lesson.goal() is none and draft.district_count == @plan.district_count
}

// The search waits for a stroke of paint to end, so that fences never move under the brush. Under a
// stroke of chalk they're held, so it can go on.
task search {
  run while @lesson.is_searching() and not stroke.is_painting

  loop {
    _ = await Window.next_frame()
    @lesson.work()
  }
}

// The address is where the class's work is kept, so it's written at once, and again if Back brings
// up an older one.
task keep_address {
  restart on @flock, @plan, @lesson.goal(), @lesson.is_searching(), drafting.draft, router.url

  link = address.link_to(@lesson, drafting.draft)
  if not address.is_at("{link}") { router.replace(link) }
  @written_link = "{link}"
}

// A browser limits how often the address may change, and a search can find a leader in every frame.
// So what it finds reaches the address only when it ends, and meanwhile goes in the tab's storage.
task keep_tab_storage {
  restart on @written_link, @card_plans

  if @written_link is some(link) { tab_storage.save_found(link, @card_plans) }
}

pub fn point_at_line(row: Int?) { @pointed_line = row }

pub fn follow(goal: Goal) { @lesson.follow(goal) }
pub fn show_own_plan() { @lesson.show_own() }
pub fn show_previous_fences() { @lesson.show_previous() }
pub fn hold_fences() { @lesson.hold() }
pub fn divide_into(count: DistrictCount) { @lesson.divide_into(count) }
pub fn search_longer() { @lesson.search_longer() }

pub fn open_draft() {
  stroke.end()
  @lesson.hold()
  drafting.open(@plan)
}

pub fn put_up_draft() {
  if drafting.draft is some(draft) and @lesson.put_up(draft) { drafting.close() }
}

pub fn pull_from_pile(seats: Int) {
  latest = if @lesson.reason() is :sampled(position) { position } else { -1 }
  if @haystack.next_in_pile(seats, latest) is some(next) { @lesson.show_sampled(next) }
}

fn repaint(next: Flock) {
  if drafting.is_open { panic("votes can't change while a draft is open") }
  @lesson.repaint(next)
}

fn change_flock(next: Flock) {
  stroke.end()
  if next == @flock { return }
  @history.record(@flock)
  repaint(next)
}

pub fn use_pattern(pattern: Pattern) { change_flock(pattern.flock(Random.below(1_000_000))) }
pub fn swap_colors() { change_flock(@flock.swapped()) }
pub fn wash_white() { change_flock(Flock(_ => :white)) }

pub fn flip(sheep: Sheep) {
  var painted = copy @flock
  painted.paint(sheep, @flock.colors[sheep].other())
  change_flock(painted)
}

pub fn paint_in_stroke(crossed: [Sheep], color: Color) {
  var painted = copy @flock
  for sheep in crossed { painted.paint(sheep, color) }
  if painted != @flock and stroke.note_change() { @history.record(@flock) }
  repaint(painted)
}

// Undo and Redo belong to the draft while there is one.
pub live can_undo = if drafting.is_open { drafting.history.can_undo() } else { @history.can_undo() }
pub live can_redo = if drafting.is_open { drafting.history.can_redo() } else { @history.can_redo() }

pub fn undo() {
  if drafting.is_open {
    drafting.undo()
  } else {
    restore_flock((edit it) => @history.undo(edit it))
  }
}

pub fn redo() {
  if drafting.is_open {
    drafting.redo()
  } else {
    restore_flock((edit it) => @history.redo(edit it))
  }
}

fn restore_flock(step: fn(edit Flock) -> Bool) {
  stroke.end()
  var restored = copy @flock
  if step(edit restored) { repaint(restored) }
}
