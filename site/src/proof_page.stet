// The screen for a selection that has won: what was proved, and the proof in pictures.
import icons { Icon }
import ./argument { Step }
import ./board { Figure }
import ./clue { Clue }
import ./grid { Grid }
import ./narrate { narrate }
import ./place { Place }
import ./puzzle { Puzzle }
import ./scene { blamed, escape, illustrate }
import ./verdict { Verdict }
import ./words { Words }

pub view Proof(puzzle: Puzzle, place: Place, cited: [Clue], verdict: Verdict, on.resume) {
  is_tight = verdict is :tight(_)

  <main class="proof">
    <header>
      <Figure scene={blamed(puzzle)} label="The clues to blame"/>
      <div class="stamp" class.is-gold={is_tight} aria-hidden="true">"Q.E.D."</div>
      <div class="theorem">
        <p class="eyebrow">{place.source()}</p>
        <h2 tabindex="-1" autofocus>"{place.title()}. " <em>"Proved impossible."</em></h2>
        <p>"Under the basic rules, these clues can't all be true."</p>
        <ul class="premises">
          for clue in cited key clue {
            <li class.is-spare={not puzzle.core.has(clue)}>{clue.label()}</li>
          }
        </ul>
        <Credit is_tight={is_tight} spare={cited.count(clue => not puzzle.core.has(clue))}/>
        <div class="row">
          <a class="button" class.primary={is_tight} href={place.next().address()}>
            "Next puzzle"<Icon name={icons.arrow_right}/>
          </a>
          <button class.primary={not is_tight} on.click={on.resume()}>
            <Icon name={icons.pencil}/>"Back to the grid"
          </button>
        </div>
      </div>
    </header>
    <h3>"Proof. " <em>"Suppose that they were."</em></h3>
    <ol class="plates steps">
      for i, step in puzzle.argument.steps key i { <Plate puzzle={puzzle} step={step} index={i}/> }
    </ol>
    if verdict is :tight(grids) { <Escapes puzzle={puzzle} cited={cited} grids={grids}/> }
  </main>
}

view Credit(is_tight: Bool, spare: Int) {
  <p class="credit" class.is-gold={is_tight}>
    <Icon name={icons.star}/>
    if is_tight {
      <span><strong>"Extra credit."</strong> " Not one of your clues can be dropped."</span>
    } else {
      <span>
        "The proof has no use for the dimmed {if spare == 1 { "clue" } else { "clues" }}. "
        "Cite only what's needed to earn the extra credit."
      </span>
    }
  </p>
}

view Plate(puzzle: Puzzle, step: Step, index: Int) {
  <li class.is-absurd={step.after is none} style.animation-delay="{300 + index * 140}ms">
    <Figure scene={illustrate(puzzle.side, puzzle.core, step)} label="Figure {index + 1}"/>
    <p>
      <b class="ordinal">"{index + 1}. "</b>
      <Words sentence={narrate(puzzle.side, step)}/>
      if step.after is none { " " <strong class="absurd">"Which is absurd. ∎"</strong> }
    </p>
  </li>
}

// The evidence for the extra credit, which is a grid for each clue that might have been dropped.
view Escapes(puzzle: Puzzle, cited: [Clue], grids: [Grid]) {
  <h3>"And every clue is needed. " <em>"Drop any one, and the rest can be satisfied."</em></h3>
  <ul class="plates escapes">
    for i, clue in cited key clue {
      <li class="is-absurd">
        <Figure
          scene={escape(puzzle, clue, grids[i])}
          label="A grid that satisfies all but {clue.label()}"
        />
        <p>"Without " <span class="quoted">{clue.label()}</span></p>
      </li>
    }
  </ul>
}
