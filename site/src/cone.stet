// The hop cone beside the title.

// Each scale's place and tilt. They're drawn from the tip up, so that each overlaps those below.
const scales = [
  (0, 46, 0),
  (-3, 39, 18), (3, 39, -18), (0, 35, 0),
  (-7, 28, 22), (7, 28, -22), (0, 24, 0),
  (-8, 17, 28), (8, 17, -28),
  (-2, 10, 52), (2, 10, -52), (0, 10, 0),
]

pub view Cone() {
  <svg class="cone" viewBox="-25 -2 50 74" aria-hidden="true">
    <path class="stalk" d="M0 12C0 5 3 0 10 0c6 0 7 6 3 6"/>
    for at, (x, y, tilt) in scales key at {
      <g class="bract" transform="translate({x} {y}) rotate({tilt})">
        <path d="M0 0C-13 1-12 16 0 24C12 16 13 1 0 0Z"/>
        <path class="veins" d="M0 3V20M-3 4Q-6 10-3 17M3 4Q6 10 3 17"/>
      </g>
    }
  </svg>
}
