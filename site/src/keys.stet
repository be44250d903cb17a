// The keyboard's shortcuts for the pencil and for Why?.
import widgets/shortcuts { Command }
import ./grid { Digit, Side }

pub type Stroke = write(Digit) | cross(Digit) | erase | undo | redo | move(down: Int, right: Int)
pub type Shortcut = pencil(Stroke) | ask | go_back

// The keys under the digits cross them out, as the second row of the pad does.
const crossing_keys = "qwert"

pub fn crossing_key(digit: Digit) -> Text { crossing_keys[digit - 1..digit] }

// Until a cell is chosen, the arrows are left to scroll the page.
pub fn commands(side: Side, has_cursor: Bool, is_asking: Bool) -> List<Command<Shortcut>> {
  var all: List<Command<Shortcut>> = [
    Command { id: :pencil(:undo), label: "Undo", keys: "mod+z" },
    Command { id: :pencil(:redo), label: "Redo", keys: "mod+shift+z" },
  ]
  if is_asking {
    all.push(Command { id: :go_back, label: "Back", keys: "escape" })
  }

  if not has_cursor { return all }

  for digit in 1..=side {
    all.push(Command { id: :pencil(:write(digit)), label: "Write {digit}", keys: "{digit}" })
    all.push(Command {
      id: :pencil(:cross(digit)),
      label: "Cross out {digit}",
      keys: crossing_key(digit),
    })
  }

  all + [
    Command { id: :ask, label: "Why?", keys: "y" },
    Command { id: :pencil(:erase), label: "Erase", keys: "backspace" },
    Command { id: :pencil(:erase), label: "Erase", keys: "delete" },
    Command { id: :pencil(:move(-1, 0)), label: "Up", keys: "up" },
    Command { id: :pencil(:move(1, 0)), label: "Down", keys: "down" },
    Command { id: :pencil(:move(0, -1)), label: "Left", keys: "left" },
    Command { id: :pencil(:move(0, 1)), label: "Right", keys: "right" },
  ]
}
