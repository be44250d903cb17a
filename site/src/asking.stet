// Each way of opening, following and closing the reasons, with where it leaves the focus.
import ./account { Subject }
import ./easel { focus_cell }
import ./notes { Mark }
import ./session { session }

pub fn ask(game: session, subject: Subject) {
  game.ask(subject)
  focus_reasons()
}

pub fn ask_about_chosen_cell(game: session) {
  if game.cursor is some(cell) { ask(game, :cell(cell)) }
}

pub fn go_on(game: session, mark: Mark) {
  game.go_on(mark)
  focus_reasons()
}

pub fn go_back(game: session) {
  left = game.trail.last()
  game.go_back()
  focus_what_led_to(game, left)
}

pub fn stop_asking(game: session) {
  first = game.trail.first()
  game.stop_asking()
  focus_what_led_to(game, first)
}

fn focus_reasons() {
  Window.scroll_into_view("easel")
  Window.focus("reasons")
}

// That's a mark's button in the reasons or under the break, or else the chosen cell.
fn focus_what_led_to(game: session, subject: Subject?) {
  if subject is some(:mark(mark)) {
    within = if game.is_asking { ".reasons" } else { ".remarks" }
    Window.focus_match("{within} [data-mark=\"{mark.label()}\"]", 0)
  } else if game.cursor is some(cell) {
    focus_cell(cell)
  }
}
