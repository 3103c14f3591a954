// The rows of cards: each player's hand, and the three to draft from.
import ./card_face { CardFace }
import ./cards { Card }
import ./contest { Contest }
import ./game { Seat, outcome_after }
import ./hints
import ./preferences
import ./session
import ./words { with_minus }

pub view Hand(contest: Contest, seat: Seat) {
  live is_moving = contest.game.mover() == seat
  live can_play = @is_moving and contest.awaits_person() and contest.game.phase() == :playing

  // While a player considers a card, the other hand shows how it could answer.
  fn hint_for(card: Card) -> Int? {
    if not preferences.shows_hints { return none }
    if @can_play { return outcome_after(contest.game.played, card).points() }
    hints.points_in_reply(contest.game.played, try session.considered, card)
  }

  <section
    id="hand-{seat.name}"
    class="cards seat-{seat.name}"
    class.active={@is_moving and contest.game.phase() != :drafting}
    tabindex="-1"
  >
    <header>
      <h2>{contest.setup.name(seat)}</h2>
      <p class="score" key={contest.game.score(seat)}>{with_minus(contest.game.score(seat))}</p>
    </header>
    for slot, card in contest.game.hand(seat) key card {
      <CardFace
        card={card}
        hint={hint_for(card)}
        disabled={not @can_play}
        aria-pressed={session.lifted == card}
        on.click={session.press_in_hand(slot)}
        on.pointerenter={if @can_play and not event.touch { session.point_at(card) }}
        on.pointerleave={session.point_at(none)}
      />
    }
  </section>
}

pub view Market(contest: Contest) {
  live can_draft = contest.awaits_person() and contest.game.phase() == :drafting

  <section
    id="market"
    class="cards market seat-{contest.game.mover().name}"
    class.active={@can_draft}
    tabindex="-1"
  >
    <header><h2>"Draft"</h2></header>
    for slot, card in contest.game.market key card {
      <CardFace
        card={card}
        hint={
          if @can_draft and preferences.shows_hints {
            hints.forecast(contest.game.played, card)
          } else {
            none
          }
        }
        is_forecast={true}
        disabled={not @can_draft}
        on.click={session.choose(:draft(slot))}
      />
    }
  </section>
}
