// The keyboard.
import widgets/shortcuts

import ./game
import ./rules/strip { Station }

pub type Key = send(Station) | stop_arm | pause

pub live commands: List<shortcuts.Command<Key>> = Station.all.map(command_for) + [
  shortcuts.Command { id: Key.stop_arm, label: "Stop the arm", keys: "x" },
  shortcuts.Command { id: Key.pause, label: "Pause or carry on", keys: "p" },
]

fn command_for(station: Station) -> shortcuts.Command<Key> {
  shortcuts.Command { id: Key.send(station), label: station.title, keys: "{Int(station) + 1}" }
}

var listener = shortcuts.Listener()

pub fn press(event: KeyEvent) {
  // A key that's held down would lift and put back the same strip over and over.
  if game.screen != :booth or event.repeat { return }
  key = @listener.press(event, @commands) else return
  match key {
    :pause => game.set_paused(not game.is_paused)
    :send(station) => if game.is_running { game.order(station) }
    :stop_arm => if game.is_running { game.stop_arm() }
  }
}

// A clicked station keeps the focus when it's scrolled away, and these keys would press it.
pub fn guard_controls(event: KeyEvent) {
  if not game.is_running and event.key is "Enter" | " " { event.prevent_default() }
}
