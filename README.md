# Prove It Impossible

This is a puzzle page for solvers who like the moment of contradiction. Each puzzle is a small grid
with sums and inequalities for clues, and it has no solution. Your job is to find the few clues that
can't all be true. If you do, you get an illustrated proof, with extra credit if none can be
dropped.

There are 24 *propositions* in four books, and each book can compose new *exercises*. Every puzzle
has an address to share, and your work is kept in your browser.

## Run it, and win a puzzle

The page is written in Stet, whose pages are experimental, and has only been tried in Chromium. With
Stet and node 22.15 or later installed, run this in the project's folder.

    stet run --watch

1. Open <http://127.0.0.1:8080/?proposition=1>, in a browser that hasn't played it. Each row and
   column should hold 1 to 4 once. Columns have letters and rows have numbers, so A2 is under A1.
2. In the list of clues, press **A1 < A2** and **A2 < B2** to cite them. Then press **These can't
   all be true**. The page says "Not impossible yet.", and shows a grid in which A1, A2 and B2 are
   1, 2 and 3.
3. Press **Back to my pencil marks**. A2 is more than A1, so it isn't 1. Click A2, and type Q to
   cross out its 1. The keys Q to T cross out the digits that 1 to 5 write.
4. B1 and B2 add up to 3, so B2 isn't 3 or 4. Click B2, and type E and R. The page says "Something
   broke. Now A2 can't be 1, and B2 is 1 or 2, so there's no way to make A2 < B2."
5. Under that, press **B2 isn't 3** to see its reason, and then press **Cite B1 + B2 = 3**.
6. Press **These can't all be true** again. You get a proof in three steps, and the page says "Extra
   credit. Not one of your clues can be dropped."

In the other puzzles, **Hint** takes a step for you, and **Why?** says why a cell's digits are gone.

## Terms

- The *basic rules* are that each cell of an n by n grid holds a digit from 1 to n, and that no
  digit repeats in a row or a column.
- A puzzle's *core* is the clues that every winning selection contains. Any other clue is *spare*. A
  *handful* is two more clues than the core has.
- The *verdict* on a selection of cited clues is a rejection or a win. A rejection's grid is its
  *counterexample*. A puzzle's *honor* records that it was proved, or earned the extra credit.
- A *candidate* is a digit that a cell might hold. A *mark* is a crossing or a written digit, and a
  player's *notes* are all their marks.
- A *deduction* is one step of the kind that proofs use. It rules out candidates by the basic rules
  and at most one clue, or else it meets a contradiction, which is a *break*.
- A crossing *follows* if a deduction, with any of the puzzle's clues, rules its digit out from a
  blank grid or from some other marks that follow. A written digit follows if every other digit of
  its cell is ruled out like that, and then what it takes from its row and column counts too. Every
  other mark is a *guess*. A break is *real* if the marks that follow break by themselves.
- A *reason* says why one candidate is gone, by a deduction and the marks that it needs. The *way
  back* from a reason or a break goes on to its marks' reasons, and then to theirs.
- A clue's *seal* stands for it on the board, and is a sum's *badge* or an inequality's *sign*.

## What's proved

These hold for every grid and selection, whenever the code gives an answer.

- **Verdicts are right.** Cited clues win exactly when they're impossible, which is when they have
  the whole core, and earn the extra credit exactly when none can be dropped. One clue up to a
  handful always gets a verdict, whatever the marks, and more than a handful never does.
- **Every puzzle has no solution, and its proof is valid,** using no clue that the winner didn't
  cite.
- **A rejection's grid satisfies the cited clues,** and no such grid keeps more written digits. Its
  picture lights just those clues, and marks as the player's just the digits that they wrote there.
  A win's picture lights just the core.
- **A hint is a step of the proof, or an uncited clue of the core,** and hints last until the whole
  core is cited.
- **Every reason and every break is true,** given its clue and the marks that it lists. A break, or
  a reason for a mark that's said to follow, lists no mark that its deduction could do without. The
  way back from such a mark meets no guess, and ends.
- **A break that's called real lists no guess, and the clues on its way back are impossible.** It
  names a spare clue only if every real break would, and says to cite clues only if they fit in a
  handful.
- **Only a win adds an honor, and no verdict lowers one.** A book lists just its exercises that have
  an honor or some work, in the order that the rules give.
- **The room for a written digit's crossings** is inside their cell, and clear of the digit, of each
  other and of any seal.

Two things are checked on every call instead. A puzzle's core and proof are checked as it's opened,
and the claims above are about the puzzles that pass. A filled grid is checked before it's drawn.

## What's only tested

Take any rule that isn't listed above as only tested. These matter most.

- **The page** passes in the right work, and then draws and saves the answers rightly. Tests win all
  24 propositions, and are rejected in each.
- **The basic rules and the clues mean what a player would think.** Verdicts are compared with a
  separate list of all the Latin squares.
- **The sentences are true.** A reader that has only the words works each one out.
- **Every proposition, and a few exercises from each book, pass the check on opening.** Nothing
  proves that composing ends, though it did for the first 20,000 of each book.
- **Deductions rule out all that they should,** no mark that follows is called a guess, and Why?
  gives the best reason for every missing digit. Slow models try every deduction from every choice
  of marks.
- **The right break is shown,** and the clues that it counts are just those that a player meets.
- **Hints pencil in no guess,** and lead to a real break.
- **The page is quick,** and works without WebAssembly or a worker. In Chromium, a press usually
  takes 5 ms, a slow rejection under a tenth of a second, and an exercise from Book IV about half a
  second.

## The rules

### These must always hold

- A selection wins only when those clues alone are impossible under the basic rules.
- A rejected selection comes with a filled grid that satisfies it.
- Extra credit requires that removing any single clue makes the selection solvable.

### Puzzles and winning

- Each puzzle has one core, so there's no shortcut, and its proof never has to guess. A proof that
  has emptied a cell ends by saying just that.
- At most a handful may be cited, and that's fewer than all the clues, which would always win.
- A sum that turns a corner may repeat a digit at its two ends.
- Hints and retries cost nothing. A win with spare clues shows which they are, and dropping them
  still earns the extra credit.
- Marks have no say in a verdict, a proof or the extra credit's grids, and trying clues never
  changes a mark.
- No two propositions share more than three clues. An exercise may repeat a proposition, since its
  address has to keep its clues.

### A rejection's grid

- It keeps as many of the written digits, guesses included, as any grid can that obeys the basic
  rules and the cited clues, which may be none. It depends only on those clues and digits, and not
  on crossings, the order of the work, or which digits are guesses. With nothing written, it's the
  first that the solver finds.
- The digits that it keeps are underlined and called "mine" for a screen reader, and no others are.
  If any were written, the message counts those kept, and says that no grid keeps more if some
  weren't.
- It hides the marks, so guesses, reasons and the pencil's keys wait until it's put away. Enter or
  Space on a cell does that, and Tab leaves it on show.

### Marks, guesses and hints

- Whether a mark follows doesn't depend on the order of the marks. A deduction that breaks rules
  nothing out, though the same one may from fewer marks.
- Guesses are ringed, named for a screen reader and counted. "Rub out guesses" removes them and
  nothing else, as one step for Undo.
- Crossing out a digit rubs out the one that's written in that cell.
- A crossing that a written digit covers is still a mark. It's drawn under the digit while it's a
  guess, or while a reason or a break needs it. The digit then shrinks, so that no seal covers the
  crossing. The halo round a lit seal goes behind every mark.
- Hints go by the marks that follow, and what a hint has just penciled in is never a guess. A hint
  rubs out a written digit that it rules out, or that the proof has ruled out on the way to it. Any
  step that the digit was hiding comes first.
- A cell that gets the keyboard's focus is the chosen cell, and Tab passes the grid in one stop.
  Until a cell is chosen, the arrows scroll the page.

### Why?

- Why? gives an *account* of each digit that's gone from the chosen cell: by a deduction, by a digit
  written in its row or column, or as a guess. A digit that's gone only because of a written one is
  put down to that, even if a clue rules it out too.
- Every reason is true, lists no mark that it could do without, and has the fewest steps back,
  whichever clues are spare. No mark that follows rests on a guess, and the way back always ends.
- *Steps back* are counted along the longest way back. Of reasons that tie, the one that lists the
  fewest marks is given, and then the plainest.
- When a clue takes a digit from one of its own cells, the reason ends on just that digit, as in "A2
  can't be 3", so it never offers one that the clue forbids.
- A reason's clue can be cited from there, but the page never cites, and asking saves nothing.
- The reasons stay while another cell is chosen, and changing a mark puts them away. Escape goes
  back one, and from the first closes them.

### Breaks

- A break is always true, and a real one is shown ahead of any other. Within each kind, the page
  shows the plainest that names no spare clue, or else the plainest, without saying that its clue is
  spare.
- The clues on the whole way back from a real break, counting its own, are impossible by themselves.
  It says to cite them only if they fit in a handful. Otherwise it says how many they are and how
  many a handful is, but not which are spare.
- A break that isn't real says which guesses it rests on, and doesn't say to cite anything.

### Addresses, browsers and saved work

- With no puzzle in its address, the page opens the first proposition that's unproved, and takes
  that one's address.
- `/index.html` does all that `/` does, with the same saved work. No other path opens the page,
  though a slash at the end is ignored.
- The page needs no WebAssembly. In a hardened browser with no JIT, an exercise can take ten seconds
  or more to open.
- No puzzle shows work or an honor that belongs to another. So what was saved for the first
  Propositions 22 to 24, which were replaced, doesn't carry over.
- Undo doesn't outlast a reload, even after Erase all.
- Under each book, the contents list its exercises that have a saved mark, a saved citation or an
  honor, from any tab, and compose none to do so. The unproved come first, and each group is by
  rising number. The score counts propositions alone.
- If the browser has no room for some work, the page says that it couldn't be saved.

## Limits

- Marks that can't be saved last only while their puzzle is open.
- A win's spare clues are dimmed, and aren't named for a screen reader.
- The keys that cross out go by the letter that's typed, so some keyboard layouts need the pad.

## The code

    stet prove           # proves the claims
    stet test --scripts  # runs the tests, some of which need Chromium
    stet release         # writes the site to site/dist, to be served at the top of a site

The code is in site/src, with each claim beside its function, and each file's tests and styles
beside it. Stet reserves "break" and "proof", so the code calls those a `Breakage` and an
`Argument`.

| Part | Files |
|-|-|
| Judging | grid, clue, solver, verdict, puzzle, and closest, which builds a rejection's grid |
| Proofs | candidates, ways, deduction, argument, and explain and narrate, which find and word them |
| Puzzles | books, exercises, compose, scatter, place |
| The player's work | notes, work, hint, honors, listing, and session and progress, which hold the state |
| Guesses and reasons | reason, ledger, which finds the guesses, best_reason, which settles ties, and account, which answers Why? |
| Breaks | breakage, way_back, advice |
| Pictures | scene, which decides what's lit, shapes, which has the sizes, board, easel |
| The desk | desk, pad, remark, why, citations, rejection, words, and keys, keyboard and asking for the keys and the focus |
| Other screens | app, frame, proof_page, contents, help, leaflet |
| The tests' helpers | helpers, mark_helpers, page_helpers, and test/support for the scripts |
| The tests' slow models | model, ledger_model and reader, which have to stay apart from the code that they check |

The page uses Stet's look, icons, dialog, toasts, shortcuts and extra/undo. It leaves the shortcuts'
help sheet, which would give each digit's two keys a row apiece, and list_keys, which moves along a
list and not over a grid. It also leaves tree_view for the reasons, which share their marks and are
read one step at a time. The colors are after Oliver Byrne's edition of Euclid.
