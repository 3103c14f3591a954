// The table in the middle of a match.
import ./contest { Contest }
import ./dial { Dial }
import ./rows { Hand, Market }
import ./session

pub view Board(contest: Contest) {
  <div class="board">
    <div class="rival"><Hand contest={contest} seat={contest.setup.host.other()}/></div>
    <div class="tank"><Dial scene={session.current_scene(contest)}/></div>
    <div class="market"><Market contest={contest}/></div>
    <div class="own"><Hand contest={contest} seat={contest.setup.host}/></div>
  </div>
}
