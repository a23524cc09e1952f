import icons { Icon }
import ../classroom
import ../drawing/geometry { Point }
import ../rules/field { flock_size }
import ../rules/flock { Color }
import ../rules/lining_up { Line }
import ../rules/race { Fate }
import ./fences
import ./figures { Bell, Sign }

const width = 500.0
const height = 288.0
const lane_left = 54.0
const lane_width = 416.0
const sheep_per_rank = 17

live row_height = height / F64(classroom.lines.size)

// A long line zigzags over several ranks, so that its sheep needn't shrink.
fn places_in(rows: [Line], row_height: F64) -> List<Point> {
  var places = List.filled(flock_size, Point {})
  for row, line in rows {
    ranks = line.members.size.ceil_div(sheep_per_rank)
    for slot, sheep in line.members {
      places[sheep] = Point {
        x: lane_left + lane_width * (F64(slot) + 0.5) / F64(line.members.size),
        y: row_height * (F64(row) + F64(slot % ranks + 1) / F64(ranks + 1)) - 1.5,
      }
    }
  }

  places
}

pub view Lineup() {
  live places = places_in(classroom.lines, @row_height)

  <section class="lineup sheet" class.waiting={fences.are_walking}>
    <h2>"The sheep line up by district"</h2>
    <svg
      viewBox="0 0 {width} {height}"
      role="img"
      on.pointerleave={classroom.point_at_line(none)}
      class.crowded={flock_size > sheep_per_rank * classroom.lines.size}
      aria-label="The lineup. Its figures are in the returns, below."
    >
      for row, line in classroom.lines key row { <Lane row={row} line={line}/> }
      <path class="halfway" d="M{lane_left + lane_width / 2.0} 0V{height}"/>
      <g class="voters">
        for sheep, place in @places key sheep {
          <g style.translate="{place.x}px {place.y}px" style.--dawdle="{sheep * 7 % 30 * 10}ms">
            <use class="{classroom.flock.colors[sheep].name}" href="#sheep"/>
            if classroom.bell_wearers.has(sheep) { <Bell/> }
          </g>
        }
      </g>
    </svg>
    <Fates/>
    <p class="tie" class.unneeded={classroom.bell_wearers.is_empty()}>
      <Icon name={icons.bell}/>
      " A tie is settled by the district's bellwether, the first sheep in its top row."
    </p>
  </section>
}

view Lane(row: Int, line: Line) {
  slot = lane_width / F64(line.members.size)

  <g
    class="lane"
    transform="translate(0 {(F64(row) + 0.5) * @row_height})"
    on.pointerenter={classroom.point_at_line(row)}
  >
    <rect class="ground" y={-@row_height / 2.0} width={width} height={@row_height} rx="6"/>
    <Sign district={line.district} place={Point { x: 13.0 }}/>
    for stretch in line.stretches() {
      <rect
        class="stretch {stretch.fate.name}"
        x={lane_left + slot * F64(stretch.start)}
        y={2.0 - @row_height / 2.0}
        width={slot * F64(stretch.count)}
        height={@row_height - 4.0}
        rx="5"
      />
    }
    for color in Color.all {
      <text
        class="count"
        class.winner={line.race.winner() == color}
        x={if color == :black { lane_left - 17.0 } else { width - 13.0 }}
        y="5"
      >
        "{line.race.votes(color)}"
      </text>
    }
  </g>
}

table meaning(fate: Fate) -> Str {
  :needed  => "to win a seat"
  :surplus => "past a win"
  :losing  => "in a lost race"
}

view Fates() {
  <dl class="fates">
    for fate in Fate.all {
      <div class="{fate.name}">
        <dt><b>{fate.title}</b>" {meaning(fate)}"</dt>
        <dd>
          "{classroom.election.count(:black, fate)} black, {classroom.election.count(:white, fate)} white"
        </dd>
      </div>
    }
  </dl>
  <p class="waste">
    "Surplus and losing votes are wasted: "
    <b>"{classroom.election.wasted(:black)} of black's"</b>
    " and "
    <b>"{classroom.election.wasted(:white)} of white's"</b>
    "."
  </p>
}
