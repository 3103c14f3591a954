// A card, with its printed number of turns and its place on a small dial.
import ./cards { Card, pitch_name }
import ./geometry { point_at }
import ./words { signed }

// `hint` is what the card would score. A forecast is one that the next note may change.
pub view CardFace(card: Card, hint: Int? = none, is_forecast: Bool = false, ...button) {
  <button
    type="button"
    class="plain face {card.register.name}"
    aria-label={label(card, hint, is_forecast)}
    ...
  >
    <span class="turns"><b>{card.turns()}</b>" turns"</span>
    <svg viewBox="-36 -36 72 72" aria-hidden="true">
      for pitch in 0..12 {
        place = point_at(F64(pitch), 29.0)
        <circle
          class.own={pitch == card.pitch}
          cx={place.x}
          cy={place.y}
          r={if pitch == card.pitch { 6.0 } else { 1.6 }}
        />
      }
      <text>{pitch_name(card.pitch)}</text>
    </svg>
    <span class="register">{card.register.name}</span>
    if hint is some(points) and points != 0 {
      <span class="hint" class.loss={points < 0} class.forecast={is_forecast}>
        {signed(points)}
      </span>
    }
  </button>
}

fn label(card: Card, hint: Int?, is_forecast: Bool) -> Text {
  printed = "{card.name()}, {card.turns()} turns"
  points = hint else return printed
  "{printed}, {if is_forecast { "may score" } else { "scores" }} {signed(points)}"
}
