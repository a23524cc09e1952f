// The drawings that several pictures share. Their colors come from the class "black" or "white".
import ../drawing/geometry { Point }
import ../rules/plan { District, letter }

const fleece = "M-15 8a7 7 0 0 1-5-11a7.5 7.5 0 0 1 9-8a8 8 0 0 1 13-1a7.5 7.5 0 0 1 11 7"
  + "a7 7 0 0 1-3 13a8 8 0 0 1-12 2a8.5 8.5 0 0 1-13-2Z"

// Draw this once. Then "#sheep" is a sheep at the origin, which is 48 wide and faces right.
pub view Definitions() {
  <svg class="definitions" aria-hidden="true">
    <defs>
      <g id="sheep">
        <ellipse class="shadow" cx="-1" cy="17" rx="18" ry="3.5"/>
        <path class="legs" d="M-12 8v8M-6 9v8M2 9v8M8 8v8"/>
        <path class="wool" d={fleece}/>
        <use href="#head" x="14" y="-3"/>
      </g>
      <g id="head">
        <path class="face" d="M-3-5q-7-2-8 3q5 2 8 0M3-5q7-2 8 3q-5 2-8 0"/>
        <ellipse class="face" rx="6" ry="8"/>
        <path class="wool" d="M-5-5a3 3 0 0 1 1.5-5a4 4 0 0 1 7 0a3 3 0 0 1 1.5 5q-5 1.5-10 0Z"/>
        <path class="eyes" d="M-2.5-.5v.5M2.5-.5v.5"/>
      </g>
    </defs>
  </svg>
}

// A bell at the origin, which is 12 wide.
pub view Bell() {
  <path class="bell" d="M-6 4q2-2 2-6a4 4 0 0 1 8 0q0 4 2 6h-4a2 2 0 0 1-4 0Z"/>
}

pub view Sign(district: District, place: Point) {
  <g class="sign" transform="translate({place.x} {place.y})">
    <rect x="-11" y="-11" width="22" height="21" rx="5"/>
    <text y="5">{letter(district)}</text>
  </g>
}
