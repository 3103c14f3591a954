// The keyboard's shortcuts.
import widgets/shortcuts { Command }

import ./help
import ./preferences
import ./screen
import ./session

pub type Shortcut = hand(Int) | draft(Int) | put_down | mute | help

pub live commands: List<Command<Shortcut>> = [
  Command { id: :hand(0), label: "Try the first card, then play it", keys: "1" },
  Command { id: :hand(1), label: "The second card", keys: "2" },
  Command { id: :hand(2), label: "The third card", keys: "3" },
  Command { id: :hand(3), label: "The fourth card", keys: "4" },
  Command { id: :draft(0), label: "Draft the left card", keys: "a" },
  Command { id: :draft(1), label: "Draft the middle card", keys: "s" },
  Command { id: :draft(2), label: "Draft the right card", keys: "d" },
  Command { id: :put_down, label: "Put a card back down", keys: "escape" },
  Command { id: :mute, label: "Sound on or off", keys: "m" },
  Command { id: :help, label: "How to play", keys: "?" },
]

var listener = shortcuts.Listener()

pub fn press(event: KeyEvent) {
  // A key that's held down would otherwise lift a card and play it at once.
  if event.repeat { return }
  shortcut = @listener.press(event, @commands) else return
  match shortcut {
    :hand(slot) => if screen.is_table_showing { session.press_in_hand(slot) }
    :draft(slot) => if screen.is_table_showing { session.choose(:draft(slot)) }
    :put_down => session.put_down()
    :mute => preferences.toggle_mute()
    :help => help.open()
  }
}
