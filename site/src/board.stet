// The table in the middle of a match.
import ./contest { Contest }
import ./dial { Dial }
import ./game { seat_on }
import ./hints { chords_in_reach }
import ./preferences
import ./prompt { Prompt }
import ./roll { Roll }
import ./rows { Hand, Market }
import ./session
import ./shapes { Shapes }

pub view Board(contest: Contest) {
  live scene = session.current_scene(contest)
  live is_hinting = preferences.shows_hints and contest.awaits_person()
  live in_reach = if @is_hinting { chords_in_reach(contest.game) } else { [] }

  <div class="board">
    <div class="rival"><Hand contest={contest} seat={contest.setup.host.other()}/></div>
    <div class="tank"><Dial scene={@scene} in_reach={@in_reach}/></div>
    <div class="market"><Market contest={contest}/></div>
    <div class="own"><Hand contest={contest} seat={contest.setup.host}/></div>
    <div class="prompt"><Prompt contest={contest}/></div>
    <div class="strip"><Roll game={contest.game} now={contest.game.turn}/></div>
    <aside class="legend seat-{seat_on(@scene.turn).name}">
      <Shapes current={@scene.splash?.outcome.chord?.shape}/>
    </aside>
  </div>
}
