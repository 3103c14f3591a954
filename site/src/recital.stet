// The end of a match: who won, and the whole of it played back as music.
import icons { Icon }

import ./cards { Shift }
import ./contest { Contest }
import ./dial { Dial }
import ./game { Seat }
import ./music
import ./narration
import ./recording { SaveButton }
import ./roll { Roll }
import ./scene { scene_on }
import ./sharing { LinkButton }
import ./speaker { Speaker }
import ./turn_table { TurnsButton }
import ./words { signed, with_minus }

// Only a shelved piece has a title. The children are the buttons for what to do next.
pub view Recital(
  contest: Contest,
  starts_playing: Bool,
  is_link: Bool,
  children: view(),
  title: Str = "",
) {
  var is_playing = starts_playing
  var restart_count = 0
  var shift: Shift = 0

  // Before the piece begins and after it ends, there's no position, and the dial has its best turn.
  var position: Size? = none
  live bar = @position else narration.best_turn(contest.game)
  live bar_count = music.bar_count(contest.game.played)
  live is_dragging = wait_for_release.running

  task perform {
    run while @is_playing
    restart on @restart_count

    // A drag is silent, and the piece goes on from wherever it ends.
    await until not @is_dragging
    for next in (@position else 0)..@bar_count {
      @position = next
      speaker.sound(music.shifted_bar(contest.game.played, next, @shift))
      await sleep(Duration.from_ms(music.bar_ms))
    }

    @position = none
    @is_playing = false
  }

  // This does nothing but last as long as a drag, which may end anywhere in the window. A menu that
  // opens over the slider takes the pointer's release with it.
  action wait_for_release() {
    skip if running

    await Window.wait_for(["pointerup", "pointercancel", "contextmenu"])
  }

  fn seek(wanted: Size) {
    Speaker.hush()
    @position = min(wanted, @bar_count - 1)
    @restart_count += 1
  }

  fn play_or_pause() {
    Speaker.hush()
    @is_playing = not @is_playing
  }

  // The room's echo is in the old key, so that has to go too.
  fn shift_to(wanted: Shift) {
    claim never uses Storage
    claim Speaker.silence.calls.size == 1 and Speaker.play never called

    Speaker.silence()
    @shift = wanted
    @restart_count += 1
  }

  <div class="recital">
    <Result contest={contest} title={title}/>
    <div class="tank"><Dial scene={scene_on(contest.game.played, @bar, shift: @shift)}/></div>
    <section class="player" aria-label="Playback">
      <div class="transport">
        <button class="primary" autofocus on.click={play_or_pause()}>
          <Icon name={if @is_playing { icons.pause } else { icons.play }}/>
          if @is_playing {
            "Pause"
          } else if @position is none {
            "Hear the piece"
          } else {
            "Resume"
          }
        </button>
        <input
          type="range"
          aria-label="Position"
          min="0"
          max={@bar_count - 1}
          value={@position else 0}
          on.pointerdown={wait_for_release()}
          on.input={seek(value)}
        />
      </div>
      <KeyButtons shift={@shift} on.change={shift_to(value)}/>
      <p class="caption">{narration.caption(contest, @position, @shift)}</p>
    </section>
    <div class="next">
      children()
      <TurnsButton contest={contest} is_link={is_link}/>
      <LinkButton contest={contest}/>
      <SaveButton played={contest.game.played} shift={@shift}/>
    </div>
    <div class="strip"><Roll game={contest.game} now={@bar} on.seek={seek(value)}/></div>
  </div>
}

view KeyButtons(shift: Shift, on.change: Shift) {
  live lower = Shift.of(shift - 1)
  live higher = Shift.of(shift + 1)

  <div class="key-buttons" role="group" aria-label="Key">
    <button disabled={@lower is none} on.click={on.change(@lower else return)}>
      <Icon name={icons.arrow_down}/>"Lower"
    </button>
    <output>
      if shift == 0 { "As played" } else { {signed(shift)} }
    </output>
    <button disabled={@higher is none} on.click={on.change(@higher else return)}>
      <Icon name={icons.arrow_up}/>"Higher"
    </button>
  </div>
}

view Result(contest: Contest, title: Str) {
  live seats: List<Seat> = [contest.setup.host, contest.setup.host.other()]

  <section class="result">
    if not title.is_empty() { <h2 class="title">{title}</h2> }
    <h2 role="status">{narration.verdict(contest)}</h2>
    <dl>
      for seat in @seats {
        <div class="seat-{seat.name}">
          <dt>{contest.setup.name(seat)}</dt>
          <dd class="score">{with_minus(contest.game.score(seat))}</dd>
          <dd class="tally">{narration.tally(contest.game, seat)}</dd>
        </div>
      }
    </dl>
  </section>
}
