// How to play, told through one tiny puzzle.
import widgets/shortcuts { KeyCaps }
import ./account { accounts_of }
import ./argument { Argument, Step }
import ./board { Figure }
import ./candidates { Candidate }
import ./clue { parse_clues }
import ./grid { cell_at }
import ./leaflet { Leaflet }
import ./ledger { Ledger }
import ./notes { Notes }
import ./puzzle { Puzzle }
import ./scene { Scene, bare, blamed, illustrate, penciled }

fn example() -> Puzzle? {
  Puzzle.of(3, try parse_clues("A1 + B1 = 5, B3 + C3 = 4, B1 < C1, A2 < B2"))
}

// The end of the argument that the words below give. The puzzle's own takes another way round.
fn breaking_step(puzzle: Puzzle) -> Step? {
  [sum, less] = puzzle.core else return none
  argument = try Argument.check(3, [:clue(sum), :only_place(:row(0), 1), :clue(less)])
  argument.steps.last()
}

// Crossing out 2 in A1 is a guess until 3 has been crossed out in B1.
const second_step = Candidate { cell: cell_at(0, 0), digit: 2 }
const first_step = Candidate { cell: cell_at(0, 1), digit: 3 }

fn with_a_guess(puzzle: Puzzle) -> Scene {
  notes = Notes { crossed: [second_step] }
  var scene = penciled(3, puzzle.clues, [], notes)
  scene.show_guesses(Ledger(3, puzzle.clues, notes).guesses)
  scene
}

fn asked_why(puzzle: Puzzle) -> Scene {
  notes = Notes { crossed: [first_step, second_step] }
  var scene = penciled(3, puzzle.clues, [], notes)
  scene.show_accounts(accounts_of(Ledger(3, puzzle.clues, notes), :cell(second_step.cell)))
  scene
}

pub view Help(on.close) {
  live puzzle = example() else panic("the example is a puzzle")
  live ending = breaking_step(@puzzle) else panic("the example breaks")

  <Leaflet title="How to play" on.close={on.close()}>
    <ol>
      <li>
        <Figure scene={bare(3, @puzzle.clues, [])} label="A grid with four clues"/>
        <p>
          <strong>"Every grid is impossible. "</strong>
          "The basic rules put each digit once in each row and column. The digits in a box add up "
          "to its number, and a sign points at the smaller digit. But one clue is a lie."
        </p>
      </li>
      <li>
        <Figure scene={illustrate(3, @puzzle.clues, @ending)} label="Its contradiction"/>
        <p>
          <strong>"Pencil until something breaks. "</strong>
          "Here the box in row 1 has to hold 2 and 3, which leaves 1 for C1. But C1 is meant to be "
          "more than B1. (Beware that a box with a bend may hold one digit at both ends.)"
        </p>
      </li>
      <li>
        <Figure scene={blamed(@puzzle)} label="The two clues to blame"/>
        <p>
          <strong>"Cite the clues to blame. "</strong>
          "They're tried alone. If they can all be true, you're shown how. If not, you get your "
          "proof, with extra credit if none can be dropped. When they're turned down, the grid "
          "keeps as many of your written digits as it can, and underlines them."
        </p>
      </li>
      <li>
        <Figure scene={with_a_guess(@puzzle)} label="A guess"/>
        <p>
          <strong>"Mind your guesses. "</strong>
          "A mark follows if one step gets there, from a blank grid or from marks that follow. Any "
          "other is a guess, like crossing out this 2. It has a dashed ring until you supply the "
          "missing step, or press Rub out guesses."
        </p>
      </li>
      <li>
        <Figure scene={asked_why(@puzzle)} label="A reason, and the mark that it needs"/>
        <p>
          <strong>"Ask why. "</strong>
          "Why? explains each digit that's gone from the chosen cell. Now A1 isn't 2 because B1 "
          "isn't 3. Press a mark that's listed to see its own reason. If a break rests on no "
          "guess, the clues on the way back from it can't all be true."
        </p>
      </li>
    </ol>
    <Keys/>
  </Leaflet>
}

view Keys() {
  <dl class="wide-only">
    <div>
      <dt>"Move"</dt>
      <dd>
        <KeyCaps keys="left"/><KeyCaps keys="up"/><KeyCaps keys="down"/><KeyCaps keys="right"/>
      </dd>
    </div>
    <div><dt>"Write"</dt><dd><KeyCaps keys="1"/>"to"<KeyCaps keys="5"/></dd></div>
    <div><dt>"Cross out"</dt><dd><KeyCaps keys="q"/>"to"<KeyCaps keys="t"/></dd></div>
    <div><dt>"Erase"</dt><dd><KeyCaps keys="backspace"/></dd></div>
    <div><dt>"Why?"</dt><dd><KeyCaps keys="y"/></dd></div>
    <div><dt>"Back from a reason"</dt><dd><KeyCaps keys="escape"/></dd></div>
    <div><dt>"Undo"</dt><dd><KeyCaps keys="mod+z"/></dd></div>
  </dl>
}
