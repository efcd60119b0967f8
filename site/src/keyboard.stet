// The keyboard shortcuts.
import widgets/shortcuts { Command }
import ./game
import ./preferences
import ./raid { Move }
import ./snatch

pub type Shortcut = play(Move) | choose_snatch | toggle_meter

pub const commands: List<Command<Shortcut>> = [
  Command { id: :play(:draw(:ferns)), label: "Draw from the ferns", keys: "1" },
  Command { id: :play(:draw(:carcass)), label: "Draw from the carcass", keys: "2" },
  Command { id: :play(:draw(:jaws)), label: "Draw from her jaws", keys: "3" },
  Command { id: :play(:keep_still), label: "Keep still", keys: "s" },
  Command { id: :play(:step), label: "Creep home", keys: "h" },
  Command { id: :play(:lullaby), label: "Sing a lullaby", keys: "l" },
  Command { id: :choose_snatch, label: "Snatch a card", keys: "g" },
  Command { id: :toggle_meter, label: "Show or hide the meter", keys: "m" },
]

var listener = shortcuts.Listener()

pub fn press(event: KeyEvent) {
  // A key that's held a moment too long mustn't draw a second card.
  if event.repeat { return }
  shortcut = @listener.press(event, commands) else return
  match shortcut {
    :play(move) => game.play(move)
    :choose_snatch => snatch.begin_choosing()
    :toggle_meter => preferences.toggle_meter()
  }
}
