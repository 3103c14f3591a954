import icons { Icon }

import ./contest { Contest }
import ./game { turn_count }
import ./help
import ./preferences

pub view TopBar(contest: Contest, on.leave) {
  live is_under_way = contest.game.phase() != :over

  <header>
    <h1>"Cards in the Cistern"</h1>
    <div class="standing">
      if @is_under_way {
        <p class="turn">"Turn {contest.game.turn + 1} of {turn_count}"</p>
      }
      if contest.setup.is_second_try() { <span class="badge primary">"Second try"</span> }
    </div>
    <div class="tools">
      <Tool
        label="Sound"
        aria-pressed={not preferences.is_muted}
        on.click={preferences.toggle_mute()}
      >
        <Icon name={if preferences.is_muted { icons.volume_x } else { icons.volume_2 }}/>
      </Tool>
      if @is_under_way {
        <Tool
          label="Hints"
          aria-pressed={preferences.shows_hints}
          on.click={preferences.toggle_hints()}
        >
          <Icon name={if preferences.shows_hints { icons.lightbulb } else { icons.lightbulb_off }}/>
        </Tool>
      }
      <Tool label="How to play" on.click={help.open()}><Icon name={icons.book_open}/></Tool>
      <Tool label="New match" on.click={on.leave()}><Icon name={icons.rotate_ccw}/></Tool>
    </div>
  </header>
}

// A phone has room only for the icon.
view Tool(label: Str, children: view(), ...button) {
  <button class="ghost" aria-label={label} ...>
    children()<span class="wide-only">{label}</span>
  </button>
}
