// A draft, as the pasture shows it. Its grass says nothing of who would win.
import ../classroom
import ../drafting
import ../drawing/fence
import ../drawing/geometry
import ../rules/draft { Draft }
import ../rules/field
import ../rules/plan { letter }
import ./pasture { facing, hue_step }

pub view ChalkGround(draft: Draft) {
  <path class="bare" d={geometry.patches_path(field.all_sheep)}/>
  for district in 0..draft.district_count {
    <path
      class="plot"
      class.picked={district == drafting.picked}
      style.--hue-shift={hue_step(district) * 12 - 50}
      d={geometry.patches_path(draft.members(district))}
    />
  }
}

pub view ChalkMarks(draft: Draft) {
  live lines = fence.rails_path(fence.chalk_lines(draft))

  <path class="smudge" d={@lines}/>
  <path class="chalk" d={@lines}/>
  <g class="letters">
    for sheep, home in draft.homes key sheep {
      place = geometry.center(sheep)
      <text
        class="{classroom.flock.colors[sheep].name}"
        x={place.x - 6.0 * facing(sheep)}
        y={place.y + 3.0}
      >
        if home is some(district) { {letter(district)} }
      </text>
    }
  </g>
}
