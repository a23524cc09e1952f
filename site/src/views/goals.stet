// The four goals side by side, each with the council that its leading plan would elect, and then
// the class's own plan.
import icons { Icon }
import ../classroom
import ../drafting
import ../drawing/fence
import ../drawing/geometry
import ../rules/flock { Color }
import ../rules/goal { Goal, Outcome }
import ../wording

const sketch_frame = "16 16 {geometry.width - 32.0} {geometry.height - 32.0}"

pub view Goals() {
  <div
    class="goals"
    role="group"
    aria-label="Goals"
    class.searching={classroom.lesson.is_searching()}
  >
    for goal in Goal.all { <GoalCard goal={goal}/> }
    <OwnCard/>
  </div>
}

view GoalCard(goal: Goal) {
  live leader = classroom.lesson.leaders.best(goal)

  <button
    class="plain choice goal"
    aria-label={wording.goal_title(goal)}
    aria-describedby="found-{goal.name}"
    aria-pressed={classroom.lesson.goal() == goal}
    disabled={drafting.is_open}
    on.click={classroom.follow(goal)}
  >
    <strong>{wording.goal_title(goal)}</strong>
    <Sketch outcome={@leader}/>
    <Seats outcome={@leader}/>
    <small id="found-{goal.name}">"Best found: " <b>{wording.achievement(goal, @leader)}</b></small>
  </button>
}

view OwnCard() {
  live outcome = classroom.own_plan.map(own => Outcome(classroom.flock, own))

  <button
    class="plain choice own"
    aria-label="Your plan"
    aria-describedby="own-seats"
    aria-pressed={classroom.lesson.is_showing_own()}
    disabled={@outcome is none or drafting.is_open}
    on.click={classroom.show_own_plan()}
  >
    <strong>"Your plan"</strong>
    if @outcome is some(own) {
      <Sketch outcome={own}/>
      <Seats outcome={own}/>
      <small id="own-seats">
        "Black to white: " <b>"{own.election.seats(:black)} to {own.election.seats(:white)}"</b>
      </small>
    } else {
      <svg viewBox={sketch_frame} aria-hidden="true">
        <path class="outline" d={fence.rails_path(fence.outer_rails)}/>
      </svg>
      <span class="seats"></span>
      <small id="own-seats">"None yet"</small>
    }
  </button>
}

view Seats(outcome: Outcome) {
  <span class="seats">
    for color in Color.all {
      for _ in 0..outcome.election.seats(color) { <i class="{color.name}"></i> }
    }
  </span>
}

view Sketch(outcome: Outcome) {
  <svg viewBox={sketch_frame} aria-hidden="true">
    for district, race in outcome.election.races key district {
      <path
        class="grass {race.winner().name}"
        d={geometry.patches_path(outcome.plan.members(district))}
      />
    }
    <path class="outline" d={fence.rails_path(fence.outer_rails + fence.rails(outcome.plan))}/>
  </svg>
}

pub view PlanCaption() {
  live is_searching = classroom.lesson.is_searching()

  <div class="caption">
    <div class="words">
      <p role="status">
        if drafting.draft is some(draft) {
          {wording.draft_caption(draft)}
        } else {
          {wording.plan_caption(classroom.lesson)}
        }
      </p>
      for longest in wording.longest_captions { <span class="room" data-words={longest}></span> }
    </div>
    <button
      class="small"
      aria-disabled={@is_searching}
      disabled={drafting.is_open}
      on.click={classroom.search_longer()}
    >
      <Icon name={icons.search}/>"Search longer"
    </button>
    <button
      class="small"
      aria-disabled={classroom.lesson.goal() is none}
      on.click={classroom.hold_fences()}
    >
      <Icon name={icons.pin}/>"Hold fences"
    </button>
    if @is_searching {
      <progress aria-label="Searching" value={classroom.lesson.progress()}></progress>
    }
  </div>
}
