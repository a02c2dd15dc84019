// Draws an aroma as four hop bracts, each as long as its score.
import ./hops { Aroma, Note, max_score }

// A bract at its full length, pointing up from the center.
const outline = "M0 0C-20-14-24-40 0-62C24-40 20-14 0 0Z"

const veins =
  "M0 0V-55M0 0C-7-16-9-34-4-51M0 0C7-16 9-34 4-51M0 0C-12-14-15-30-10-44M0 0C12-14 15-30 10-44"

// Where each note's bract points, in degrees, and where its label goes.
table corner(note: Note) -> (Int, Int, Int) {
  :citrus => (-50, -52, -32)
  :pine   => (50, 52, -32)
  :fruit  => (130, 52, 40)
  :earth  => (-130, -52, 40)
}

// `usual` is the original's aroma, which is traced over a lot's in a dashed line.
pub view Rose(aroma: Aroma, usual: Aroma? = none) {
  <svg class="rose" viewBox="-85 -46 170 92" aria-hidden="true">
    for note in Note.all {
      (angle, x, y) = corner(note)
      <g transform="rotate({angle})">
        <g class="bract" data-note={note.name} transform="scale({length(aroma, note)})">
          <path d={outline}/>
          <path class="veins" d={veins}/>
        </g>
        if usual is some(traced) {
          <path
            class="tracing"
            data-note={note.name}
            d={outline}
            transform="scale({length(traced, note)})"
          />
        }
      </g>
      <text x={x} y={y} text-anchor={if x < 0 { "end" } else { "start" }}>
        {note.name}
      </text>
    }
    <circle r="2.2"/>
  </svg>
}

fn length(aroma: Aroma, note: Note) -> F64 { F64(aroma.score(note)) / F64(max_score) }
