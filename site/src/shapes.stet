// The key to the chord shapes.
import ./chords { Chord, Shape, clash_cost }
import ./geometry { corners, point_at }
import ./words { signed }

const radius = 40.0

// `current` is the shape that's on the dial.
pub view Shapes(current: Shape? = none) {
  <ul class="shapes" aria-label="Chord shapes">
    for shape in Shape.all {
      <li class.current={current == shape}>
        <Glyph><polygon points={corners(Chord { shape, root: 0 }.pitches(), radius)}/></Glyph>
        <span><b>{shape.title}</b><small>{shape.theory}</small></span>
        <span class="worth">{signed(shape.points)}</span>
      </li>
    }
    <li class="clash">
      <Glyph><polyline class="pair" points={corners([0, 1], radius)}/></Glyph>
      <span><b>"Clash"</b><small>"each neighbor"</small></span>
      <span class="worth">{signed(-clash_cost)}</span>
    </li>
  </ul>
}

view Glyph(children: view()) {
  <svg viewBox="-48 -48 96 96" aria-hidden="true">
    for pitch in 0..12 {
      place = point_at(F64(pitch), radius)
      <circle cx={place.x} cy={place.y} r="2.5"/>
    }
    children()
  </svg>
}
