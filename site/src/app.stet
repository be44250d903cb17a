import widgets/toasts
import ./books { clues_of }
import ./desk { Desk }
import ./puzzle { Puzzle }

view Page() {
  live puzzle = Puzzle.of(4, clues_of(1)) else panic("every proposition is a puzzle")

  <div class="page">
    <header class="masthead"><h1>"Prove It " <em>"Impossible"</em></h1></header>
    <Desk puzzle={@puzzle} title="Proposition 1." source="Book I"/>
    <toasts.ToastList/>
  </div>
}
