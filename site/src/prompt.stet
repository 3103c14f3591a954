import ./contest { Contest }
import ./narration
import ./session

// What just happened and what to do next, with a button to play the card that's lifted.
pub view Prompt(contest: Contest) {
  <section class="prompt seat-{contest.game.mover().name}">
    <div role="status">
      <p class="instruction">{narration.instruction(contest, session.lifted)}</p>
      <p class="news">{narration.latest_news(contest)}</p>
    </div>
    if session.lifted is not none {
      <button class="primary" on.click={session.play_lifted()}>"Play it"</button>
    }
  </section>
}
