// The dial: twelve pitches on the water, the notes that count, and the shape that a note makes.
import ./cards { Pitch, pitch_name }
import ./chords { Chord, clash_cost }
import ./echoes { Echo }
import ./game { seat_on }
import ./geometry { corners, crack, hour_between, point_at }
import ./scene { Scene, Splash }
import ./tank { Tank }
import ./words { chord_name, describe_dial, signed }

const place_radius = 178.0
const counter_radius = 222.0

// `in_reach` has chords to sketch faintly, until the scene has a chord of its own to show.
pub view Dial(scene: Scene, in_reach: [Chord] = []) {
  <svg
    class="dial seat-{seat_on(scene.turn).name}"
    viewBox="-300 -300 600 600"
    role="img"
    aria-label={describe_dial(scene.echoes, scene.shift)}
  >
    <Tank/>
    <radialGradient id="shade">
      <stop offset="0.45" stop-color="#082630" stop-opacity="0.85"/>
      <stop offset="1" stop-color="#082630" stop-opacity="0"/>
    </radialGradient>
    <circle class="track" r={place_radius}/>
    <g clip-path="url(#surface)">
      for echo in scene.echoes { <Ripples echo={echo} place={scene.place_of(echo)}/> }
    </g>
    if scene.splash is some(splash) {
      <Figure key={"{scene.turn} {splash.pitch} {splash.is_preview}"} splash={splash}/>
    } else {
      for chord in in_reach key chord {
        <polygon class="in-reach" points={corners(chord.pitches(), place_radius)}/>
      }
    }
    for pitch in 0..12 { <Place pitch={pitch} scene={scene}/> }
    if scene.splash is some(splash) { <Caption splash={splash}/> }
  </svg>
}

// A low note's ripples are slower than a high one's.
view Ripples(echo: Echo, place: Pitch) {
  <g
    class="ripples seat-{seat_on(echo.played_on).name}"
    transform={point_at(F64(place), place_radius).translation()}
    style.animation-duration="{echo.card.turns() + 1}s"
  >
    <circle class="plunge" r="420"/>
    <circle class="ripple" r={70 + 14 * echo.turns_left}/>
    <circle class="ripple" r={45 + 9 * echo.turns_left}/>
  </g>
}

view Figure(splash: Splash) {
  <g class="figure" class.preview={splash.is_preview}>
    if splash.outcome.chord is some(chord) {
      <polygon class="chord" points={corners(chord.pitches(), place_radius)}/>
    }
    for neighbor in splash.outcome.clashes {
      hour = hour_between(splash.pitch, neighbor)
      <polyline class="crack" points={crack(hour, place_radius)}/>
      <text class="cost" transform={point_at(hour, place_radius + 30.0).translation()}>
        {signed(-clash_cost)}
      </text>
    }
  </g>
}

// One pitch, with a counter beside it for each of its notes that counts.
view Place(pitch: Pitch, scene: Scene) {
  live echoes = scene.echoes_at(pitch)

  <g
    class="place"
    class.lit={not @echoes.is_empty()}
    class.newest={scene.splash?.pitch == pitch}
    transform={point_at(F64(pitch), place_radius).translation()}
  >
    <circle r="24"/>
    <text>{pitch_name(pitch)}</text>
  </g>
  for i, echo in @echoes {
    hour = F64(pitch) + 0.28 * (F64(i) - F64(@echoes.size - 1) / 2.0)
    <g
      class="counter seat-{seat_on(echo.played_on).name}"
      class.last={echo.turns_left == 1}
      transform={point_at(hour, counter_radius).translation()}
    >
      <circle r="15"/>
      <text>{echo.turns_left}</text>
    </g>
  }
}

view Caption(splash: Splash) {
  <g class="caption">
    <ellipse rx="150" ry="72" fill="url(#shade)"/>
    if splash.outcome.chord is some(chord) {
      <text class="name" y="-14">"{chord.shape.title} {signed(chord.shape.points)}"</text>
      <text class="theory" y="22">{chord_name(chord)}</text>
      if not splash.outcome.clashes.is_empty() {
        <text class="net" y="50">"{signed(splash.outcome.points())} after the clash"</text>
      }
    } else if splash.outcome.clashes.is_empty() {
      <text class="theory">"no chord"</text>
    } else {
      <text class="name clash">"Clash {signed(splash.outcome.points())}"</text>
    }
  </g>
}
