import icons { Icon }
import ../classroom
import ../drafting
import ../rules/patterns { Pattern }
import ../rules/plan { letter, max_districts, min_districts }
import ../wording
import ./draft_controls { DistrictButtons, DraftButtons }

pub view Toolbar() {
  <div class="toolbar">
    <PreviousButton/>
    <DraftButtons/>
    <p>
      if drafting.is_open {
        <b>"Click or drag to give sheep to {letter(drafting.picked)}."</b>
      } else {
        <b>"Click or drag over the sheep to paint them."</b>
        " Black wins the dark grass, and white the pale."
      }
    </p>
    <div class="pair"><UndoButtons/></div>
  </div>
  if drafting.draft is some(draft) { <DistrictButtons draft={draft}/> }
  <div class="toolbar">
    <FlockButtons/>
    <DistrictSlider/>
  </div>
}

// It comes first, so that nothing can move it between two presses.
view PreviousButton() {
  <button
    class="small"
    disabled={not classroom.lesson.has_previous() or drafting.is_open}
    on.click={classroom.show_previous_fences()}
  >
    <Icon name={icons.arrow_left_right}/>"Previous fences"
  </button>
}

view UndoButtons() {
  <button class="small" disabled={not classroom.can_undo} on.click={classroom.undo()}>
    <Icon name={icons.undo_2}/>"Undo"
  </button>
  <button class="small" disabled={not classroom.can_redo} on.click={classroom.redo()}>
    <Icon name={icons.redo_2}/>"Redo"
  </button>
}

view FlockButtons() {
  for pattern in Pattern.all {
    <button class="small" disabled={drafting.is_open} on.click={classroom.use_pattern(pattern)}>
      {pattern.title}
    </button>
  }
  <button class="small" disabled={drafting.is_open} on.click={classroom.swap_colors()}>
    "Swap colors"
  </button>
  <button class="small" disabled={drafting.is_open} on.click={classroom.wash_white()}>
    "All white"
  </button>
}

view DistrictSlider() {
  <label>
    <span class="district-sizes">{wording.district_sizes(classroom.plan.district_count)}</span>
    <input
      type="range"
      aria-label="Districts"
      min={min_districts}
      max={max_districts}
      value={classroom.plan.district_count}
      disabled={drafting.is_open}
      on.input={classroom.divide_into(value)}
    />
  </label>
}
