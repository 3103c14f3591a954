// The piece so far, as a strip. Time runs to the right, and each note is as long as it counts.
import ./cards { Card, longest_ring }
import ./game { Game, seat_on, turn_count }
import ./words { signed }

// The last card may ring on after the last turn.
const column_count = turn_count + longest_ring - 1

// `now` is the column to mark. A press on the strip sends the column that's under it. The strip
// only repeats what the page says elsewhere, so screen readers skip it.
pub view Roll(game: Game, now: Size, on.seek: Size) {
  <div
    class="roll"
    role="presentation"
    aria-hidden="true"
    on.click={on.seek(
      (event.x * F64(column_count) / event.width).to_int_clamped(0, column_count - 1)
    )}
  >
    <div class="coda" style.left="{percent(turn_count)}%"></div>
    <div class="now" style.left="{percent(now)}%" style.width="{percent(1)}%"></div>
    <div class="notes">
      for turn, card in game.played key turn {
        <div
          class="note seat-{seat_on(turn).name}"
          class.counting={turn <= now < turn + card.turns()}
          style.left="{percent(turn)}%"
          style.width="{percent(card.turns())}%"
          style.bottom="{card.height() * 100 / 35}%"
        ></div>
      }
    </div>
    for turn, outcome in game.outcomes key turn {
      <span
        class="earned seat-{seat_on(turn).name}"
        class.loss={outcome.points() < 0}
        style.left="{percent(turn)}%"
        style.width="{percent(1)}%"
      >
        {signed(outcome.points())}
      </span>
    }
    if game.played.is_empty() {
      <p>"The piece that you make together will be written here."</p>
    }
  </div>
}

// The same notes, as a small picture.
pub view Thumbnail(played: List<Card>) {
  <svg class="thumbnail" viewBox="-3 -3 {column_count * 3 + 6} 43" aria-hidden="true">
    for turn, card in played key turn {
      <rect
        class="seat-{seat_on(turn).name}"
        x={turn * 3}
        y={35 - card.height()}
        width={card.turns() * 3}
        height="2"
        rx="1"
      />
    }
  </svg>
}

fn percent(columns: Int) -> F64 { F64(columns * 10_000 / column_count) / 100.0 }
