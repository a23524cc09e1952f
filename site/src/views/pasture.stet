import ../classroom
import ../drawing/fence
import ../drawing/geometry
import ../rules/field { Sheep }
import ../rules/flock { Color }
import ../rules/plan { District }
import ./fences { Fences }
import ./figures { Sign }

const sheep_scale = 0.92

pub view Pasture(children: view()) {
  <div class="pasture" class.walking={fences.are_walking} aria-hidden="true">
    <Layer>
      for district, race in classroom.election.races key district {
        <path
          class="grass {race.winner().name}"
          style.--hue-shift={district * 4 % 11 * 6 - 30}
          d={geometry.patches_path(classroom.plan.members(district))}
        />
      }
    </Layer>
    <Layer>
      <g class="flock">
        for sheep, color in classroom.flock.colors key sheep {
          <GrazingSheep sheep={sheep} color={color}/>
        }
      </g>
    </Layer>
    <Layer>
      <Fences/>
      <g class="signs" transform="translate(0 -22)">
        for district in 0..classroom.plan.district_count {
          <Sign district={district} place={fence.sign_place(classroom.plan, district)}/>
        }
      </g>
      if classroom.pointed_district is some(district) { <Mist district={district}/> }
      children()
    </Layer>
  </div>
}

// The picture is in layers, so that the browser needn't repaint every sheep when a post moves.
view Layer(children: view()) {
  <svg class="layer" viewBox="0 0 {geometry.width} {geometry.height}">children()</svg>
}

view GrazingSheep(sheep: Sheep, color: Color) {
  live place = geometry.center(sheep)

  // Each has a stance of its own, so that the flock doesn't look stamped out.
  live facing = if sheep * sheep % 11 < 4 { -1.0 } else { 1.0 }
  live tilt = sheep * 5 % 13 - 6

  <g transform="translate({@place.x} {@place.y - 3.0}) rotate({@tilt}) scale({@facing * sheep_scale} {sheep_scale})">
    <use key={color} class="sheep {color.name}" href="#sheep"/>
  </g>
}

// Fades every district but this one.
view Mist(district: District) {
  others = field.all_sheep.filter(sheep => classroom.plan.homes[sheep] != district)

  <path class="mist" d={geometry.patches_path(others)}/>
}
