import ../classroom
import ../drawing/fence { Rail }
import ../drawing/geometry { Point }

pub view Fences() {
  live rails = fence.rails(classroom.plan)

  <g class="outer-fence">
    <Rails rails={fence.outer_rails}/>
    <Posts places={fence.posts(fence.outer_rails)}/>
  </g>
  <g class="inner-fence">
    <Rails rails={@rails}/>
    <Posts places={fence.posts(@rails)}/>
  </g>
}

view Rails(rails: [Rail]) {
  live path = fence.rails_path(rails)

  <g class="rails">
    <path class="track" d={@path}/>
    <path class="lower" d={@path}/>
    <path class="upper" d={@path}/>
  </g>
}

view Posts(places: [Point]) {
  <path
    class="posts"
    d={places.map(place => "M{place.x} {place.y}m-3.5 3v-13l3.5-4l3.5 4v13Z").join("")}
  />
}
