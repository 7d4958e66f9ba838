// What the keys and the toolbar do.
import widgets/shortcuts { Command }
import ../rules/gate { Gate, Height, Invitation, LeftChute, chute_count }
import ./following
import ./hand
import ./looking_back
import ./session

pub type Dialog = new_game | help

pub type Action =
  | move(across: Int, down: Int)
  | flip
  | bolt
  | put_down
  | follow(Invitation)
  | step(gates: Int)
  | return_to_game
  | undo
  | open(Dialog)

pub var open_dialog: Dialog? = none

pub const anywhere: List<Command<Action>> = [
  Command { id: :undo, label: "Undo", keys: "mod+z" },
  Command { id: :open(:new_game), label: "New game", keys: "n" },
  Command { id: :open(:help), label: "Rules", keys: "?" },
]

// These need the machine to have the focus, so that they still scroll and press buttons elsewhere.
pub const on_machine: List<Command<Action>> = [
  Command { id: :move(-1, 0), label: "Move the gate left", keys: "left" },
  Command { id: :move(1, 0), label: "Move it right", keys: "right" },
  Command { id: :move(0, -1), label: "Move it up", keys: "up" },
  Command { id: :move(0, 1), label: "Move it down", keys: "down" },
  Command { id: :flip, label: "Flip it", keys: "space" },
  Command { id: :bolt, label: "Bolt it on", keys: "enter" },
  Command { id: :put_down, label: "Put it down, and let the thread go", keys: "escape" },
] + List.filled_by(chute_count, i => follow_command(i + 1))

// While a person is looking back, these come ahead of those above. The page hears a key after the
// machine does, so one Escape there both puts the gate down and returns to the game.
pub const anywhere_looking_back: List<Command<Action>> = [
  Command { id: :return_to_game, label: "Stop looking back", keys: "escape" },
]

pub const on_machine_looking_back: List<Command<Action>> = [
  Command { id: :step(-1), label: "Go back a gate", keys: "left" },
  Command { id: :step(1), label: "Go forward a gate", keys: "right" },
]

pub live anywhere_now = if looking_back.is_on { anywhere_looking_back + anywhere } else { anywhere }

pub live on_machine_now = if looking_back.is_on {
  on_machine_looking_back + on_machine
} else {
  on_machine
}

fn follow_command(number: Invitation) -> Command<Action> {
  Command { id: :follow(number), label: "Follow the {number}’s thread", keys: "{number}" }
}

pub fn run_by_key(action: Action, key: KeyEvent) {
  // However long it's held, a key takes back no more than it did when it went down.
  claim if key.repeat { session.go_back_to never called }

  // Held down, Undo would erase the game, and a number would make its thread flicker.
  if not (key.repeat and action is :undo | :follow(_)) { run(action) }
}

pub fn run(action: Action) {
  // Only Enter and Undo can touch the saved game.
  claim never uses Storage.set except [hand.bolt, session.undo]
  claim before hand.bolt() { action is :bolt }
  claim before session.undo() { action is :undo }

  match action {
    :move(across, down) => move(across, down)
    :flip => hand.flip()
    :bolt => hand.bolt()
    :put_down => {
      hand.pick(none)
      following.let_go_of_key()
    }
    :follow(number) => following.toggle_key(number)
    :step(gates) => looking_back.step(gates)
    :return_to_game => looking_back.end()
    :undo => session.undo()
    :open(dialog) => @open_dialog = dialog
  }
}

pub fn close_dialog() { @open_dialog = none }

fn move(across: Int, down: Int) {
  from = hand.place else return hand.pick_crossing(Gate(0, 3, :left))
  height = Height.of(from.height + down) else return
  left = LeftChute.of(from.left + across) else return
  hand.pick_crossing(Gate { ..from, height, left })
}
