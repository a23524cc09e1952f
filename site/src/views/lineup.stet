import icons { Icon }
import ../classroom
import ../drawing/geometry { Point }
import ../drawing/lanes { lane_width }
import ../rules/field { flock_size }
import ../rules/flock { Color }
import ../rules/lining_up { Line }
import ../rules/race { Fate }
import ./fences
import ./figures { Bell, Sign }

const width = 500.0
const height = 288.0
const lane_left = 54.0

// The sheep are drawn smaller if a line is longer than this.
const longest_roomy_line = 15

live row_height = height / F64(classroom.lines.size)

fn places_in(rows: [Line], row_height: F64) -> List<Point> {
  var places = List.filled(flock_size, Point {})
  for row, line in rows {
    corner = Point { x: lane_left, y: row_height * F64(row) - 1.5 }
    for slot, place in lanes.places(line, row_height) {
      places[line.members[slot]] = corner + place
    }
  }

  places
}

pub view Lineup() {
  live places = places_in(classroom.lines, @row_height)

  <section class="lineup sheet" class.waiting={fences.are_walking}>
    <h2>"The sheep line up by district"</h2>
    <svg
      viewBox="0 0 {width} {height}"
      role="img"
      on.pointerleave={classroom.point_at_line(none)}
      class.crowded={flock_size > longest_roomy_line * classroom.lines.size}
      aria-label="The lineup. Its figures are in the returns, below."
    >
      for row, line in classroom.lines key row { <Lane row={row} line={line}/> }
      <path class="halfway" d="M{lane_left + lane_width / 2.0} 0V{height}"/>
      <g class="voters">
        for sheep, place in @places key sheep {
          <g style.translate="{place.x}px {place.y}px" style.--dawdle="{sheep * 7 % 30 * 10}ms">
            <use class="{classroom.flock.colors[sheep].name}" href="#sheep"/>
            if classroom.bell_wearers.has(sheep) { <Bell/> }
          </g>
        }
      </g>
    </svg>
    <Fates/>
    <p class="tie" class.unneeded={classroom.bell_wearers.is_empty()}>
      <Icon name={icons.bell}/>
      " A tie is settled by the district's bellwether, the first sheep in its top row."
    </p>
  </section>
}

view Lane(row: Int, line: Line) {
  <g
    class="lane"
    transform="translate(0 {(F64(row) + 0.5) * @row_height})"
    on.pointerenter={classroom.point_at_line(row)}
  >
    <rect class="ground" y={-@row_height / 2.0} width={width} height={@row_height} rx="6"/>
    <Sign district={line.district} place={Point { x: 13.0 }}/>
    for ground in lanes.grounds(line) key ground.stretch.start {
      <rect
        class="stretch {ground.stretch.fate.name}"
        x={lane_left + ground.left}
        y={2.0 - @row_height / 2.0}
        width={ground.width}
        height={@row_height - 4.0}
        rx="5"
      />
    }
    for color in Color.all {
      <text
        class="count"
        class.winner={line.race.winner() == color}
        x={if color == :black { lane_left - 17.0 } else { width - 13.0 }}
        y="5"
      >
        "{line.race.votes(color)}"
      </text>
    }
  </g>
}

table meaning(fate: Fate) -> Str {
  :needed  => "to win a seat"
  :surplus => "past a win"
  :losing  => "in a lost race"
}

view Fates() {
  <dl class="fates">
    for fate in Fate.all {
      <div class="{fate.name}">
        <dt><b>{fate.title}</b>" {meaning(fate)}"</dt>
        <dd>
          "{classroom.election.count(:black, fate)} black, {classroom.election.count(:white, fate)} white"
        </dd>
      </div>
    }
  </dl>
  <p class="waste">
    "Surplus and losing votes are wasted: "
    <b>"{classroom.election.wasted(:black)} of black's"</b>
    " and "
    <b>"{classroom.election.wasted(:white)} of white's"</b>
    "."
  </p>
}
