// The fences, whose posts get up and walk whenever the plan changes.
import ../classroom
import ../drawing/fence { Rail }
import ../drawing/geometry { Point }
import ../drawing/walk { Walk }

const post_shape = "m-3.5 3v-13l3.5-4l3.5 4v13Z"

var walk = Walk.standing(fence.rails(classroom.plan))

live wanted_rails = fence.rails(classroom.plan)
pub live are_walking = not @walk.is_over() or @walk.new_rails != @wanted_rails

task walk_to_plan {
  restart on @wanted_rails

  if not @are_walking or Window.matches_media("(prefers-reduced-motion: reduce)") {
    @walk = Walk.standing(@wanted_rails)
    return
  }

  @walk = @walk.toward(@wanted_rails)
  var last_frame = await Window.next_frame()
  while not @walk.is_over() {
    now = await Window.next_frame()
    @walk.advance((now - last_frame) / 1000.0)
    last_frame = now
  }
}

pub view Fences() {
  <Rails rails={fence.outer_rails}/>
  <Rails rails={@walk.kept_rails}/>
  if @walk.is_over() {
    <g class="built">
      <Rails rails={@walk.new_rails}/>
      <Posts places={fence.posts(@walk.new_rails)}/>
    </g>
  } else {
    <g class="falling"><Rails rails={@walk.old_rails}/></g>
    <Posts places={@walk.staying}/>
    for i, trip in @walk.trips key i {
      <Walker place={@walk.place_on(trip)} progress={@walk.progress} phase={F64(i)}/>
    }
  }
  <Posts places={fence.outer_posts}/>
}

// The fence round the pasture, for when there are none inside it.
pub view OuterFence() {
  <Rails rails={fence.outer_rails}/>
  <Posts places={fence.outer_posts}/>
}

view Rails(rails: List<Rail>) {
  live path = fence.rails_path(rails)

  <g class="rails">
    <path class="track" d={@path}/>
    <path class="lower" d={@path}/>
    <path class="upper" d={@path}/>
  </g>
}

view Posts(places: List<Point>) {
  <path class="post" d={places.map(place => "M{place.x} {place.y}{post_shape}").join("")}/>
}

// A post climbs out of its hole, waddles along and sinks into the next. The phase keeps it out of
// step with the others.
view Walker(place: Point, progress: F64, phase: F64) {
  rise = min(min(progress, 1.0 - progress) * 8.0, 1.0)
  swing = rise * (progress * 32.0 + phase).sin()

  <g
    class="walker"
    transform="translate({place.x} {place.y - 9.0 * rise}) rotate({9.0 * swing}) scale({1.0 + 0.45 * rise})"
  >
    <path
      class="legs"
      d="M-1.5 2l{3.5 * swing} {6.0 * rise}h-2M1.5 2l{-3.5 * swing} {6.0 * rise}h2"
    />
    <path class="post" d="M0 0{post_shape}"/>
    <path class="eyes" d="M-1.3-8v.6M1.3-8v.6"/>
  </g>
}
