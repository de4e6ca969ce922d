// What the buttons and the keys do while a shift is being played.
import widgets/shortcuts { Command }
import ./game
import ./hand
import ./rules/kit { Piece }

pub type Order =
  | next_find
  | shade
  | dig
  | photograph
  | lift
  | wide_shot
  | undo
  | end_shift
  | pick_up(Piece)
  | nudge(Int, Int)
  | put_down
  | send_to_camp
  | cancel

pub const anytime: List<Command<Order>> = [
  Command { id: :next_find, label: "Select the next find", keys: "n" },
  Command { id: :shade, label: "Shade it", keys: "s" },
  Command { id: :dig, label: "Dig it out", keys: "d" },
  Command { id: :photograph, label: "Photograph it", keys: "p" },
  Command { id: :lift, label: "Lift it", keys: "l" },
  Command { id: :wide_shot, label: "Take a wide shot", keys: "w" },
  Command { id: :undo, label: "Take back a move", keys: "u" },
  Command { id: :end_shift, label: "Let the shift pass", keys: "e" },
]
  + Piece.all.map(piece => Command {
    id: Order.pick_up(piece),
    label: "Pick up {piece.label}",
    keys: "{Int(piece) + 1}",
  })

const while_holding: List<Command<Order>> = [
  Command { id: :nudge(-1, 0), label: "Move it left", keys: "left" },
  Command { id: :nudge(1, 0), label: "Move it right", keys: "right" },
  Command { id: :nudge(0, -1), label: "Move it uphill", keys: "up" },
  Command { id: :nudge(0, 1), label: "Move it downhill", keys: "down" },
  Command { id: :put_down, label: "Put it down", keys: "enter" },
  Command { id: :send_to_camp, label: "Send it to camp", keys: "backspace" },
  Command { id: :cancel, label: "Leave it where it was", keys: "escape" },
]

var listener = shortcuts.Listener()

pub fn press(key: KeyEvent) {
  if not game.season.is_under_way() { return }
  available = if hand.held is none { anytime } else { while_holding + anytime }
  order = @listener.press(key, available) else return

  // A key that's held down may go on looking about, but mustn't go on playing.
  if not key.repeat or order is :next_find | :nudge(_, _) { run(order) }
}

pub fn run(order: Order) {
  match order {
    :pick_up(piece) => return hand.toggle(piece)
    :nudge(across, down) => return hand.nudge(across, down)
    :put_down => hand.put_down()
    :send_to_camp => hand.send_to_camp()
    :cancel => {}
    :next_find => game.select_next()
    :shade => if game.selected is some(index) { game.send(:blanket, index) }
    :dig => if game.selected is some(index) { game.send(:digger, index) }
    :photograph => if game.selected is some(index) { game.play(:photograph(index)) }
    :lift => if game.selected is some(index) { game.lift(index) }
    :wide_shot => game.take_wide_shot()
    :undo => game.undo()
    // The streams and flags count a held piece as placed, so the shift has to as well.
    :end_shift => if hand.put_down() { game.end_shift() }
  }

  // A piece that was only being tried out goes back to where it was.
  hand.cancel()
}
