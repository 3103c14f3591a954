import ./board { Board }
import ./contest { Contest }
import ./game { Seat, turn_count }
import ./session
import ./welcome { Welcome }

view Page() {
  <main class.host-second={session.is_at_table and session.contest?.setup.host == Seat.second}>
    if session.is_at_table and session.contest is some(contest) {
      <div class="room">
        <TopBar contest={contest}/>
        <Board contest={contest}/>
      </div>
    } else {
      <Welcome/>
    }
  </main>
}

view TopBar(contest: Contest) {
  <header>
    <h1>"Cards in the Cistern"</h1>
    if contest.game.phase() != :over {
      <p class="turn">"Turn {contest.game.turn + 1} of {turn_count}"</p>
    }
    <button class="ghost end" on.click={session.leave_table()}>"New match"</button>
  </header>
}
