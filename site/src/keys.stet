// The keys that work the crank.
import widgets/shortcuts { Command, Listener }
import ./rules/crank { Direction, Stride }
import ./workshop

pub type Action = move(Direction, Stride) | run_or_pause | rewind

pub const commands: List<Command<Action>> = [
  Command { id: :move(:forward, :click), label: "Forward a click", keys: "right" },
  Command { id: :move(:back, :click), label: "Back a click", keys: "left" },
  Command { id: :move(:forward, :turn), label: "Forward a turn", keys: "shift+right" },
  Command { id: :move(:back, :turn), label: "Back a turn", keys: "shift+left" },
  Command { id: :run_or_pause, label: "Run or pause", keys: "r" },
  Command { id: :rewind, label: "Rewind", keys: "0" },
]

var listener = Listener()

pub fn hear(event: KeyEvent) {
  action = @listener.press(event, commands) else return
  match action {
    :move(direction, stride) => workshop.aim(direction, stride)
    :run_or_pause => if not event.repeat { workshop.run_or_pause() }
    :rewind => workshop.go_to(0)
  }
}

// For a slider or something that scrolls sideways, which has its own use for the arrow keys.
pub fn keep_arrows(event: KeyEvent) {
  if event.key.starts_with("Arrow") { event.stop_propagation() }
}
