// Draws an aroma as four hop bracts, each as long as its score.
import ./hops { Aroma, Note, Steps, max_score }

// A bract at its full length, pointing up from the center.
const outline = "M0 0C-20-14-24-40 0-62C24-40 20-14 0 0Z"

const veins =
  "M0 0V-55M0 0C-7-16-9-34-4-51M0 0C7-16 9-34 4-51M0 0C-12-14-15-30-10-44M0 0C12-14 15-30 10-44"

// Where each note's bract points, in degrees, and where its label goes.
table corner(note: Note) -> (Int, Int, Int) {
  :citrus => (-50, -52, -32)
  :pine   => (50, 52, -32)
  :fruit  => (130, 52, 40)
  :earth  => (-130, -52, 40)
}

// `scores` has one for each note, in order. `usual` is the original's aroma, which is traced over a
// lot's in a dashed line.
pub view Rose(scores: [Steps], usual: Aroma? = none) {
  <svg class="rose" viewBox="-85 -46 170 92" aria-hidden="true">
    for at, note in Note.all key note {
      (angle, x, y) = corner(note)
      <g transform="rotate({angle})">
        <g class="bract" data-note={note.name} transform="scale({length(F64(scores[at]))})">
          <path d={outline}/>
          <path class="veins" d={veins}/>
        </g>
        if usual is some(traced) {
          <path
            class="tracing"
            data-note={note.name}
            d={outline}
            transform="scale({length(F64(traced.score(note)))})"
          />
        }
      </g>
      <text x={x} y={y} text-anchor={if x < 0 { "end" } else { "start" }}>
        {note.name}
      </text>
    }
    <circle r="2.2"/>
  </svg>
}

fn length(score: F64) -> F64 { score / F64(max_score) }
