// The first screen, where the dial plays a silent phrase by itself.
import ./archive
import ./cards { Card }
import ./dial { Dial }
import ./help
import ./my_pieces { ShelfButton }
import ./opponent { Opponent }
import ./record { Record }
import ./scene { scene_on }
import ./session
import ./words { with_minus }

const phrase = [
  Card { pitch: 0, register: :low },
  Card { pitch: 7, register: :low },
  Card { pitch: 4, register: :high },
  Card { pitch: 9, register: :middle },
  Card { pitch: 2, register: :middle },
  Card { pitch: 5, register: :high },
  Card { pitch: 10, register: :middle },
]

const first_chord_turn = 2

pub view Welcome() {
  var turn: Size = first_chord_turn

  task play_phrase {
    loop {
      await sleep(2600ms)
      @turn = (@turn + 1) % phrase.size
    }
  }

  <div class="welcome">
    <div class="tank"><Dial scene={scene_on(phrase, @turn)}/></div>
    <section>
      <h1>"Cards in the Cistern"</h1>
      <p class="lead">
        "Every card is a note, and the stone keeps it ringing. Finish a shape on the dial with "
        "whatever still echoes, and you score a chord. No music theory needed."
      </p>
      <Choices/>
    </section>
  </div>
}

view Choices() {
  var chosen: Opponent? = session.contest.map(contest => contest.setup.opponent) else Opponent.drip
  live is_unfinished = session.contest is some(contest) and contest.game.phase() != :over

  <form on.submit={session.start(@chosen)}>
    <fieldset>
      <legend>"Play against"</legend>
      for opponent in Opponent.all {
        <Choice
          title={opponent.title}
          detail={opponent.manner}
          past={record.against(opponent, archive.scores)}
          is_chosen={@chosen == opponent}
          on.choose={@chosen = opponent}
        />
      }
      <Choice
        title="A friend"
        detail="Take turns on this screen."
        is_chosen={@chosen is none}
        on.choose={@chosen = none}
      />
    </fieldset>
    <div class="row">
      <button class="primary">
        if @is_unfinished { "Begin a new match" } else { "Begin" }
      </button>
      if session.contest is not none {
        <button type="button" on.click={session.resume()}>"Back to my match"</button>
      }
      <ShelfButton/>
      <button type="button" class="ghost" on.click={help.open()}>"How to play"</button>
    </div>
  </form>
}

view Choice(title: Str, detail: Str, is_chosen: Bool, on.choose, past: Record? = none) {
  <label>
    <input
      type="radio"
      name="opponent"
      aria-label={title}
      checked={is_chosen}
      on.change={on.choose()}
    />
    <span>
      <b>{title}</b>
      <small>{detail}</small>
      if past is some(tally) {
        <small class="record">
          "{tally.wins.with_noun("win", "wins")}, {tally.losses.with_noun("loss", "losses")}, "
          "{tally.draws.with_noun("draw", "draws")}, best {with_minus(tally.best)}"
        </small>
      }
    </span>
  </label>
}
