// The first screen, where the dial plays a silent phrase by itself.
import ./cards { Card }
import ./dial { Dial }
import ./scene { scene_on }

const phrase = [
  Card { pitch: 0, register: :low },
  Card { pitch: 7, register: :low },
  Card { pitch: 4, register: :high },
  Card { pitch: 9, register: :middle },
  Card { pitch: 2, register: :middle },
  Card { pitch: 5, register: :high },
  Card { pitch: 10, register: :middle },
]

const first_chord_turn = 2

pub view Welcome() {
  var turn: Size = first_chord_turn

  task play_phrase {
    loop {
      await sleep(2600ms)
      @turn = (@turn + 1) % phrase.size
    }
  }

  <div class="welcome">
    <div class="tank"><Dial scene={scene_on(phrase, @turn)}/></div>
    <section>
      <h1>"Cards in the Cistern"</h1>
      <p class="lead">
        "Every card is a note, and the stone keeps it ringing. Finish a shape on the dial with "
        "whatever still echoes, and you score a chord. No music theory needed."
      </p>
    </section>
  </div>
}
