// The ballots, and under them the council that they elect.
import ../classroom
import ../rules/field { flock_size }
import ../rules/flock { Color }
import ../wording
import ./fences

// Only the foot of the bench's picture shows. Forced dark mode would take a small one for an icon,
// and turn its black to white.
const bench_height = 100
const councilor_height = 42

pub view Council() {
  live black_votes = classroom.flock.votes(:black)

  <section class="council sheet" class.waiting={fences.are_walking} aria-label="The result">
    <h2 aria-live="polite">
      if fences.are_walking {
        "The fences are on the move…"
      } else {
        {wording.verdict(classroom.flock, classroom.election)}
      }
    </h2>
    <div class="tally votes">
      <Figure count={@black_votes} color={:black} noun="vote"/>
      <div class="ballots white" aria-hidden="true">
        <div class="black" style.width="{100.0 * F64(@black_votes) / F64(flock_size)}%"></div>
      </div>
      <Figure count={classroom.flock.votes(:white)} color={:white} noun="vote"/>
    </div>
    <div class="tally members">
      <Figure count={classroom.election.seats(:black)} color={:black} noun="seat"/>
      <div class="bench" aria-hidden="true">
        <svg height={bench_height}>
          <rect class="wall" width="100%" height="100%"/>
          for color in Color.all {
            first = if color == :black { 0 } else { classroom.election.seats(:black) }
            for i in 0..classroom.election.seats(color) {
              <Councilor color={color} seat={first + i}/>
            }
          }
        </svg>
      </div>
      <Figure count={classroom.election.seats(:white)} color={:white} noun="seat"/>
    </div>
    <p class="ties">{wording.ties_note(classroom.election.ties())}</p>
  </section>
}

view Figure(count: Int, color: Color, noun: Str) {
  <p><b>"{count}"</b>" {color.name} {noun}{if count == 1 { "" } else { "s" }}"</p>
}

view Councilor(color: Color, seat: Int) {
  share = 100.0 / F64(classroom.plan.district_count)

  <g class="councilor {color.name}">
    <svg
      x="{F64(seat) * share}%"
      y={bench_height - councilor_height}
      width="{share}%"
      height={councilor_height}
      viewBox="-13 -13 26 29"
      preserveAspectRatio="xMidYMax"
    >
      <path class="coat" d="M-10 17a4 4 0 0 1-1-7a5 5 0 0 1 4-7h14a5 5 0 0 1 4 7a4 4 0 0 1-1 7Z"/>
      <path class="sash" d="M-8 5L8 17"/>
      <use href="#head"/>
    </svg>
  </g>
}
