// When to make the moves that need no person: the computer's, and the end of a last turn.
import ./screen
import ./session
import ./waking

// These pauses give people time to follow the computer, and to look at a chord before it goes.
const pause_before_play = 1200ms
const pause_after_play = 2s

// The tab that's being played in makes the computer's moves, so that they're heard there. Another
// tab makes them only if they're this late.
const onlooker_delay = 1s

task carry_on {
  run while screen.is_table_showing and not session.is_asking
  restart on session.contest

  current = session.contest else return
  phase = current.game.phase()
  if current.awaits_person() or phase == :over { return }
  await waking.pause(if phase == :playing { pause_before_play } else { pause_after_play })
  if session.is_onlooker { await waking.pause(onlooker_delay) }
  session.carry_on()
}
