// The line, drawn as a worm that darkens from its tail to its head.
import ./geometry { Point, center, halfway, heading, segment_path }
import ./line { Line, all_steps, square_count }

pub table Mood | mouth: Str {
  happy        | "M-10 31 Q0 39 10 31"
  uneasy       | "M-8 34 L8 33"
  glum         | "M-9 36 Q0 29 9 36"
}

// The children are drawn over the body, and under the face.
pub view Worm(line: Line, mood: Mood, children: view()) {
  live course = all_steps().map(step => center(line, step).text()).join(", ")

  <g>
    <polyline class="burrow" points={@course}/>
    <polyline class="belly" points={@course}/>
    for step in all_steps() {
      <g class="flesh" style.--step={step}>
        <path class="segment" d={segment_path(line, step)}/>
        if step == 0 { <Tail line={line}/> }
      </g>
    }
    // Without its shaft, an arrow between two numbers would read as "greater than".
    for step in 1..square_count {
      joint = halfway(line, step - 1, step)
      <path
        class="arrow"
        d="M-10 0 H9 M2 -6 L9 0 L2 6"
        transform="translate({joint.x} {joint.y}) rotate({heading(line, step - 1, step)})"
      />
    }
    children()
    <Head at={center(line, square_count - 1)} mood={mood}/>
  </g>
}

// The tip curls toward a corner, which keeps it clear of the bridges.
view Tail(line: Line) {
  live at = center(line, 0)

  <path
    class="end"
    d="M1 -33 C-16 -33 -30 -34 -42 -44 C-44 -6 -34 33 1 33 Z"
    transform="translate({@at.x} {@at.y}) rotate({heading(line, 0, 1)})"
  />
}

view Head(at: Point, mood: Mood) {
  <g class="flesh" style.--step={square_count - 1} transform="translate({at.x} {at.y})">
    <circle class="end" r="39.5"/>
    for x in [-23, 23] {
      <g class="eye">
        <circle cx={x} cy="-35" r="12" fill="white"/>
        <circle class="pupil" cx={x} cy="-33" r="5.5"/>
      </g>
    }
    <path class="mouth" d={mood.mouth}/>
  </g>
}
