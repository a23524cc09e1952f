// The four goals side by side, each with the council that its leading plan would elect.
import icons { Icon }
import ../classroom
import ../drafting
import ../drawing/fence
import ../drawing/geometry
import ../rules/flock { Color }
import ../rules/goal { Goal, Outcome }
import ../wording

pub view Goals() {
  <div
    class="goals"
    role="group"
    aria-label="Goals"
    class.searching={classroom.lesson.is_searching()}
  >
    for goal in Goal.all { <GoalCard goal={goal}/> }
  </div>
}

view GoalCard(goal: Goal) {
  live leader = classroom.lesson.leaders.best(goal)

  <button
    class="plain goal"
    aria-label={wording.goal_title(goal)}
    aria-describedby="found-{goal.name}"
    aria-pressed={classroom.lesson.goal() == goal}
    disabled={drafting.is_open}
    on.click={classroom.follow(goal)}
  >
    <strong>{wording.goal_title(goal)}</strong>
    <Sketch outcome={@leader}/>
    <span class="seats">
      for color in Color.all {
        for _ in 0..@leader.election.seats(color) { <i class="{color.name}"></i> }
      }
    </span>
    <small id="found-{goal.name}">"Best found: " <b>{wording.achievement(goal, @leader)}</b></small>
  </button>
}

view Sketch(outcome: Outcome) {
  <svg viewBox="16 16 {geometry.width - 32.0} {geometry.height - 32.0}" aria-hidden="true">
    for district, race in outcome.election.races key district {
      <path
        class="grass {race.winner().name}"
        d={geometry.patches_path(outcome.plan.members(district))}
      />
    }
    <path class="outline" d={fence.rails_path(fence.outer_rails + fence.rails(outcome.plan))}/>
  </svg>
}

pub view PlanCaption() {
  live is_searching = classroom.lesson.is_searching()

  <div class="caption">
    <p role="status">
      if drafting.draft is some(draft) {
        {wording.draft_caption(draft)}
      } else {
        {wording.plan_caption(classroom.lesson)}
      }
    </p>
    <button class="small" aria-disabled={@is_searching} disabled={drafting.is_open} on.click={classroom.search_longer()}>
      <Icon name={icons.search}/>"Search longer"
    </button>
    <button
      class="small"
      aria-disabled={classroom.lesson.goal() is none}
      on.click={classroom.hold_fences()}
    >
      <Icon name={icons.pin}/>"Hold fences"
    </button>
    if @is_searching {
      <progress aria-label="Searching" value={classroom.lesson.progress()}></progress>
    }
  </div>
}
