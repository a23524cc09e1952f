// The buttons that open a draft, work on it and close it.
import icons { Icon }
import ../classroom
import ../drafting
import ../rules/draft { Draft }
import ../rules/plan { District, letter }

// The focus goes where the keys are wanted next.
fn open_draft() {
  classroom.open_draft()
  Window.focus("easel")
}

fn discard() {
  drafting.close()
  Window.focus("draw-fences")
}

fn put_up() {
  classroom.put_up_draft()
  if not drafting.is_open { Window.focus("draw-fences") }
}

// Draw fences keeps its place, so that a double click on it can't land on one of the others.
pub view DraftButtons() {
  <button id="draw-fences" class="small" disabled={drafting.is_open} on.click={open_draft()}>
    <Icon name={icons.pencil}/>"Draw fences"
  </button>
  if drafting.draft is some(draft) {
    <button class="small" on.click={drafting.clear()}>"Clear"</button>
    <button class="small" on.click={discard()}>"Discard"</button>
    <button class="small put-up" aria-disabled={draft.plan() is none} on.click={put_up()}>
      "Put up fences"
    </button>
  }
}

pub view DistrictButtons(draft: Draft) {
  <div class="districts" role="group" aria-label="The draft's districts">
    for district in 0..draft.district_count { <DistrictButton draft={draft} district={district}/> }
    <p id="ticked" hidden>"Ticked: one piece of an allowed size."</p>
  </div>
}

view DistrictButton(draft: Draft, district: District) {
  live colors = draft.members(district).map(sheep => classroom.flock.colors[sheep])
  live black = @colors.count(color => color == :black)
  live is_ticked = draft.problem_with(district) is none

  <button
    class="small district"
    aria-pressed={district == drafting.picked}
    aria-describedby={if @is_ticked { "ticked" }}
    on.click={drafting.pick(district)}
  >
    <span><b>"{letter(district)}:"</b>" {@black} black, {@colors.size - @black} white"</span>
    if @is_ticked { <Icon class="tick" name={icons.check}/> }
  </button>
}
