import ../classroom
import ../drafting
import ../drawing/fence
import ../drawing/geometry
import ../rules/field { Sheep }
import ../rules/flock { Color }
import ../rules/plan { District }
import ./chalk { ChalkGround, ChalkMarks }
import ./fences { Fences, OuterFence }
import ./figures { Bell, Sign }

const sheep_scale = 0.92

pub view Pasture(children: view()) {
  <div class="pasture" class.walking={fences.are_walking} aria-hidden="true">
    <Layer>
      if drafting.draft is some(draft) { <ChalkGround draft={draft}/> } else { <Grass/> }
    </Layer>
    <Layer>
      <g class="flock">
        for sheep, color in classroom.flock.colors key sheep {
          <GrazingSheep sheep={sheep} color={color}/>
        }
      </g>
    </Layer>
    <Layer>
      if drafting.draft is some(draft) {
        <OuterFence/>
        <ChalkMarks draft={draft}/>
      } else {
        <StandingPlan/>
      }
      children()
    </Layer>
  </div>
}

// There are 11 hues, which is one for each district at most. Stepping round them by 4 repeats none,
// and sets letters that follow each other, whose districts often touch, well apart.
pub fn hue_step(district: District) -> Int { district * 4 % 11 }

view Grass() {
  for district, race in classroom.election.races key district {
    <path
      class="grass {race.winner().name}"
      style.--hue-shift={hue_step(district) * 6 - 30}
      d={geometry.patches_path(classroom.plan.members(district))}
    />
  }
}

view StandingPlan() {
  <Fences/>
  <g class="signs" transform="translate(0 -22)">
    for district in 0..classroom.plan.district_count {
      <Sign district={district} place={fence.sign_place(classroom.plan, district)}/>
    }
  </g>
  <g class="bells">
    for sheep in classroom.bell_wearers { <WornBell sheep={sheep}/> }
  </g>
  if classroom.pointed_district is some(district) { <Mist district={district}/> }
}

// The picture is in layers, so that the browser needn't repaint every sheep when a post moves.
view Layer(children: view()) {
  <svg class="layer" viewBox="0 0 {geometry.width} {geometry.height}">children()</svg>
}

// Each has a stance of its own, so that the flock doesn't look stamped out.
pub fn facing(sheep: Sheep) -> F64 {
  if sheep * sheep % 11 < 4 { -1.0 } else { 1.0 }
}

fn tilt(sheep: Sheep) -> Int { sheep * 5 % 13 - 6 }

view GrazingSheep(sheep: Sheep, color: Color) {
  live place = geometry.center(sheep)

  <g transform="translate({@place.x} {@place.y - 3.0}) rotate({tilt(sheep)}) scale({facing(sheep) * sheep_scale} {sheep_scale})">
    <use key={color} class="sheep {color.name}" href="#sheep"/>
  </g>
}

// It hangs under the sheep's chin, and is drawn over the fences and signs so that none can hide it.
view WornBell(sheep: Sheep) {
  place = geometry.center(sheep)

  <g transform="translate({place.x + 6.0 * facing(sheep)} {place.y + 7.0}) scale(1.7)"><Bell/></g>
}

// Fades every district but this one.
view Mist(district: District) {
  others = field.all_sheep.filter(sheep => classroom.plan.homes[sheep] != district)

  <path class="mist" d={geometry.patches_path(others)}/>
}
