// How to play, told through one tiny puzzle.
import widgets/shortcuts { KeyCaps }
import ./argument { Argument, Step }
import ./board { Figure }
import ./clue { parse_clues }
import ./leaflet { Leaflet }
import ./puzzle { Puzzle }
import ./scene { bare, blamed, illustrate }

fn example() -> Puzzle? {
  Puzzle.of(3, try parse_clues("A1 + B1 = 5, B3 + C3 = 4, B1 < C1, A2 < B2"))
}

// The end of the argument that the words below give. The puzzle's own takes another way round.
fn breaking_step(puzzle: Puzzle) -> Step? {
  [sum, less] = puzzle.core else return none
  argument = try Argument.check(3, [:clue(sum), :only_place(:row(0), 1), :clue(less)])
  argument.steps.last()
}

pub view Help(on.close) {
  live puzzle = example() else panic("the example is a puzzle")
  live ending = breaking_step(@puzzle) else panic("the example breaks")

  <Leaflet title="How to play" on.close={on.close()}>
    <ol>
      <li>
        <Figure scene={bare(3, @puzzle.clues, [])} label="A grid with four clues"/>
        <p>
          <strong>"Every grid is impossible. "</strong>
          "The basic rules put each digit once in each row and column. The digits in a box add up "
          "to its number, and a sign points at the smaller digit. But one clue is a lie."
        </p>
      </li>
      <li>
        <Figure scene={illustrate(3, @puzzle.clues, @ending)} label="Its contradiction"/>
        <p>
          <strong>"Pencil until something breaks. "</strong>
          "Here the box in row 1 has to hold 2 and 3, which leaves 1 for C1. But C1 is meant to be "
          "more than B1. (Beware that a box with a bend may hold one digit at both ends.)"
        </p>
      </li>
      <li>
        <Figure scene={blamed(@puzzle)} label="The two clues to blame"/>
        <p>
          <strong>"Cite the clues to blame. "</strong>
          "They're tried alone. If they can all be true, you're shown how. If not, you get your "
          "proof, with extra credit if none can be dropped."
        </p>
      </li>
    </ol>
    <Keys/>
  </Leaflet>
}

view Keys() {
  <dl class="wide-only">
    <div>
      <dt>"Move"</dt>
      <dd>
        <KeyCaps keys="left"/><KeyCaps keys="up"/><KeyCaps keys="down"/><KeyCaps keys="right"/>
      </dd>
    </div>
    <div><dt>"Write"</dt><dd><KeyCaps keys="1"/>"to"<KeyCaps keys="5"/></dd></div>
    <div><dt>"Cross out"</dt><dd><KeyCaps keys="q"/>"to"<KeyCaps keys="t"/></dd></div>
    <div><dt>"Erase"</dt><dd><KeyCaps keys="backspace"/></dd></div>
    <div><dt>"Undo"</dt><dd><KeyCaps keys="mod+z"/></dd></div>
  </dl>
}
