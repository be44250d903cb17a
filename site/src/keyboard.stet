// Carries out the keys that are pressed at the desk.
import widgets/shortcuts
import ./asking { ask_about_chosen_cell, go_back }
import ./easel { focus_cell }
import ./grid { Side }
import ./keys { Stroke, commands }
import ./session { session }

pub helper keyboard(side: Side, game: session) {
  var listener = shortcuts.Listener()

  pub fn press(key: KeyEvent) {
    if game.verdict is not none { return }
    offered = commands(side, game.cursor is not none, game.is_asking)
    shortcut = @listener.press(key, offered) else return
    match shortcut {
      :ask => ask_about_chosen_cell(game)
      :go_back => go_back(game)
      // A second press takes a mark back, so a key that's held counts once.
      :pencil(:write(_) | :cross(_)) if key.repeat => {}
      :pencil(stroke) => pencil(stroke)
    }
  }

  fn pencil(stroke: Stroke) {
    was_asking = game.is_asking
    game.run(stroke)

    // The reasons may have had the focus, if the stroke has put them away.
    has_closed = was_asking and not game.is_asking
    if (stroke is :move(..) or has_closed) and game.cursor is some(cell) { focus_cell(cell) }
  }
}
