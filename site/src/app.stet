import icons { Icon }
import widgets/toasts

import ./board { Board }
import ./contest { Contest }
import ./game { Seat, turn_count }
import ./preferences
import ./recital { Recital }
import ./session
import ./speaker { Speaker, WebAudio }
import ./welcome { Welcome }

with Speaker = WebAudio {}

view Page() {
  <main
    class.host-second={session.is_at_table and session.contest?.setup.host == Seat.second}
    on.pointerdown={Speaker.wake()}
    on.pointerup={Speaker.wake()}
    on.keydown={Speaker.wake()}
  >
    if session.is_at_table and session.contest is some(contest) {
      <div class="room">
        <TopBar contest={contest}/>
        if contest.game.phase() == :over {
          <Recital contest={contest} starts_playing={session.has_just_ended}>
            <button on.click={session.start(contest.setup.opponent)}>"Play again"</button>
          </Recital>
        } else {
          <Board contest={contest}/>
        }
      </div>
    } else {
      <Welcome/>
    }
    <toasts.ToastList/>
  </main>
}

fn toggle_sound() {
  preferences.toggle_mute()
  Speaker.hush()
}

view TopBar(contest: Contest) {
  <header>
    <h1>"Cards in the Cistern"</h1>
    if contest.game.phase() != :over {
      <p class="turn">"Turn {contest.game.turn + 1} of {turn_count}"</p>
    }
    <div class="tools">
      <Tool label="Sound" aria-pressed={not preferences.is_muted} on.click={toggle_sound()}>
        <Icon name={if preferences.is_muted { icons.volume_x } else { icons.volume_2 }}/>
      </Tool>
      <Tool
        label="Hints"
        aria-pressed={preferences.shows_hints}
        on.click={preferences.toggle_hints()}
      >
        <Icon name={if preferences.shows_hints { icons.lightbulb } else { icons.lightbulb_off }}/>
      </Tool>
      <Tool label="New match" on.click={session.leave_table()}>
        <Icon name={icons.rotate_ccw}/>
      </Tool>
    </div>
  </header>
}

// A phone has room only for the icon.
view Tool(label: Str, children: view(), ...button) {
  <button class="ghost" aria-label={label} ...>
    children()<span class="wide-only">{label}</span>
  </button>
}
