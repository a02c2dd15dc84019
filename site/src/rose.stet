// Draws an aroma as four hop bracts, each as long as its score.
import ./hops { Aroma, Note, Steps, max_score }

// Where each note's bract points, in degrees, and where its label goes.
table corner(note: Note) -> (Int, Int, Int) {
  :citrus => (-50, -52, -32)
  :pine   => (50, 52, -32)
  :fruit  => (130, 52, 40)
  :earth  => (-130, -52, 40)
}

// `scores` has one for each note, in order. `usual` is the original's aroma, which is traced over a
// candidate's in a dashed line.
pub view Rose(scores: [Steps], usual: Aroma? = none) {
  <svg class="rose" viewBox="-85 -46 170 92" aria-hidden="true">
    for at, note in Note.all key note {
      (angle, x, y) = corner(note)
      bract = Bract { angle, score: F64(scores[at]) }
      <g class="bract" data-note={note.name}>
        <path d={bract.outline()}/>
        <path class="veins" d={bract.veins()}/>
      </g>
      if usual is some(traced) {
        tracing = Bract { angle, score: F64(traced.score(note)) }
        <path class="tracing" data-note={note.name} d={tracing.outline()}/>
      }
      <text x={x} y={y} text-anchor={if x < 0 { "end" } else { "start" }}>
        {note.name}
      </text>
    }
    <circle r="2.2"/>
  </svg>
}

data Bract { angle: Int, score: F64 }

fn Bract.outline(self) -> Text {
  "M0 0C{@place([(-20, -14), (-24, -40), (0, -62), (24, -40), (20, -14), (0, 0)])}Z"
}

fn Bract.veins(self) -> Text {
  var path = "M0 0L{@place([(0, -55)])}"
  for side in [-1, 1] {
    path.add("M0 0C{@place([(7 * side, -16), (9 * side, -34), (4 * side, -51)])}")
    path.add("M0 0C{@place([(12 * side, -14), (15 * side, -30), (10 * side, -44)])}")
  }

  path
}

// Turns and shrinks the points of a bract that's at its full length, and points up from the center.
// A `transform` won't do, since Chromium leaves out what has one from the heads that it repeats on
// a printout's later sheets.
fn Bract.place(self, points: [(Int, Int)]) -> Text {
  (turn, length) = (F64(@angle).to_radians(), @score / F64(max_score))
  (cosine, sine) = (length * turn.cos(), length * turn.sin())
  placed =
    points.map(((x, y)) => [F64(x) * cosine - F64(y) * sine, F64(x) * sine + F64(y) * cosine])
  placed.flat_map(point => point.map(far => far.to_fixed(2))).join(" ")
}
