# Prove It Impossible

A puzzle page on which every grid has no solution. Each is a small Latin square with sums and
inequalities, one of which is a lie. Your job is to find the few clues that can't all be true.

1. **Pencil in what follows,** until something breaks. Choose a cell, and use the pad or the keys:
   1 to 5 write a digit, Q to T cross one out, and the arrows move. Hint takes one step for you.
   A mark in a dashed ring is a guess, and Why?, or Y, says why a cell's digits are gone.
2. **Cite the clues to blame,** from the list or by their badges on the grid.
3. **Try them.** If they can all be true, you're shown a grid in which they are, built on the digits
   that you wrote, with the other clues dimmed. If they can't, you get an illustrated proof, and extra
   credit if none can be dropped.

There are 24 propositions in four books, and each book can compose new exercises. Every puzzle has an
address to share. Your work is kept in your browser, and the contents lead back to it.

It's written in Stet, whose pages are experimental. It has only been tried in Chromium.

    stet run --watch    # serves it at http://127.0.0.1:8080
    stet prove          # proves the claims
    stet test --scripts # runs the tests, some of which need Chromium
    stet release        # writes the site to site/dist, to be served at the top of a site

## The rules that it keeps

The *basic rules* are that each cell of an n by n grid holds a digit from 1 to n, and that no digit
repeats in a row or a column.

- A selection wins only when those clues alone are impossible under the basic rules.
- A rejected selection comes with a filled grid that satisfies it.
- Extra credit requires that removing any single clue makes the selection solvable.

The owner has decided these since.

- A *mark* is a crossing or a written digit. A crossing *follows* if one of the deductions that proofs
  use, with any of the puzzle's clues, rules its digit out from a blank grid or from some other marks
  that follow. A written digit follows if every other digit of its cell is ruled out like that, and
  then what it takes from its row and column counts too. The marks' order doesn't matter.
- Every other mark is a *guess*. Guesses are ringed, named for a screen reader and counted. "Rub out
  guesses" removes them and nothing else, as one step for Undo. They have no say in a verdict.
- Why? accounts for each digit that's gone from the chosen cell: by a deduction, by a digit written in
  its row or column, or as a guess. Every reason is true, lists no mark that it could do without, and
  has the fewest steps back, whichever clues are spare. No mark that follows rests on a guess, and
  going back always ends. A reason's clue can be cited from there, but the page never cites.
- When Why? says that a clue takes a digit from one of its own cells, it ends on just that digit, as
  in "A2 can't be 3". So it never offers a digit that the clue forbids. Hints and proofs say what's
  left in the cell.
- Changing a mark puts the reasons away, and asking saves nothing. While a rejection's grid shows,
  guesses and reasons wait.
- A *break* is a contradiction in the pencil marks, and is always true. It's *real* if the marks that
  follow break by themselves, and the clues met on the whole way back from it are then impossible by
  themselves. Any other says which guesses it rests on, and doesn't say to cite anything.
- A real break says to cite the clues that led to it only if they fit in a handful, counting its own
  clue. Otherwise it says how many they are and how many a handful is, but not which are spare.
- A real break is shown ahead of any other. Within each kind, the page shows the plainest that names
  no spare clue. If they all name one, it shows the plainest, and doesn't say that its clue is spare.
- A rejection's grid starts from the player's written digits, guesses included, and crossings play no
  part. The digits that it keeps are underlined, called "mine" for a screen reader and counted in the
  message, and aren't ringed as guesses. With nothing written, the grid is the judge's own, and the
  message counts nothing. The same clues and written digits always give the same grid.
- A digit that's shown as the player's is one that they wrote in that cell, and trying clues never
  changes the pencil marks. Proofs and the extra credit's grids take no notice of written digits.
- Hints go by the marks that follow, and what a hint has just penciled in is never a guess.
- A proof that has emptied a cell ends by saying just that.
- A cell that gets the keyboard's focus is the chosen cell. Tab passes the grid in one stop, and
  leaves a rejection's grid on show. Until a cell is chosen, the arrows scroll the page.
- `/index.html` does all that `/` does, with the same saved work. No other path opens the page,
  though the router ignores a slash at the end.
- The page needs no WebAssembly. In a hardened browser, the propositions play as usual, and an exercise
  opens with its usual clues, though with no JIT that can take ten seconds or more.
- Under each book, the contents list its exercises that have a pencil mark, a cited clue or an honor,
  from any tab. The unproved come first, and each group is by rising number. Listing them composes
  nothing, and the score counts propositions alone.
- An exercise may repeat a proposition, since its address has to keep its clues. No two propositions
  share more than three clues.
- No puzzle shows work or an honor that belongs to another. So what was saved for the first
  Propositions 22 to 24, which were replaced, doesn't carry over.

The brief left these open, and they were decided here.

- A *handful* is two more clues than are needed. Without a limit, citing every clue would always win.
- Each puzzle has one *core*, the clues that every winning selection contains. So there's no
  shortcut, and the proof never has to guess.
- A sum that turns a corner may repeat a digit at its two ends.
- Hints and retries cost nothing. A win with spare clues shows which they are, and dropping them
  still earns the extra credit.
- With no puzzle in its address, the page opens the first proposition that's unproved, and takes
  that one's address.
- A hint rubs out a written digit that it rules out, or that the proof has ruled out on the way to it.
  Any step that the digit was hiding comes first.
- Crossing out a digit rubs out the one that's written in that cell.
- Undo doesn't outlast a reload, even after Erase all.
- A deduction that breaks rules nothing out, though the same one may from fewer marks.
- *Steps back* are counted along the longest way back. Of reasons that tie, the one that lists the
  fewest marks is given, and then the plainest.
- A digit that's gone only because of a written one is put down to that, even if a clue rules it out too.
- A crossing that a written digit covers is still a mark. It's drawn under the digit while it's a
  guess, or while a reason or a break needs it.
  The digit then shrinks to make room, so that no sign or badge covers the crossing, lit or not. The
  ring round a lit clue goes behind every mark.
- The reasons stay while another cell is chosen. Escape goes back one, and from the first closes them.
- Written digits may clash with each other or with the cited clues. A rejection's grid still obeys the
  basic rules and those clues, and keeps as many of the digits as any such grid can, which may be none.
  The message then says that no grid keeps more. Which of two equally good grids is shown doesn't
  depend on the order of writing or citing, or on which digits are guesses.
- A rejection's grid hides the pencil marks, so the pencil's keys wait until it's put away, even if a
  cell has the focus. Enter or Space on that cell does it.
- The contents go by what's saved. Work that the browser has no room for isn't listed, and the page
  says that it couldn't be saved.

## Limits

- Marks that can't be saved last only while their puzzle is open.
- A win's spare clues are dimmed, and aren't named for a screen reader.

## What's proved

These hold for every grid and every selection, whenever the code gives an answer. They're about the
answers that the code works out. That the page passes in the right work, and then words, draws and
saves those answers rightly, is only tested.

### Verdicts

- **The three rules above** (verdict.stet, solver.stet). Also, impossible clues are never rejected, a
  win without extra credit really has a clue to spare, and judging ends. The basic rules and the
  clues are each stated a second time, and the code is proved to agree (grid.stet, clue.stet).
- **Every puzzle has no solution.** A selection from it is impossible exactly when it has the whole
  core, and earns the extra credit exactly when it has nothing else (puzzle.stet).
- **More than a handful gets no verdict,** even from saved work. One clue up to a handful always
  gets one, on which pencil marks have no say (work.stet). The page has no other way to the judge.
- **Every proof's steps are valid.** It starts from a blank grid, each step strikes out only digits
  that the basic rules, that step's clue and the earlier steps forbid, and it ends in a
  contradiction (argument.stet, deduction.stet). It uses no clue that the winning selection lacks.
- **A rejection's grid keeps as many of the written digits as any grid can** that obeys the basic rules
  and the cited clues, so it keeps them all if they fit. With nothing written, it's the grid that the
  judge found (work.stet, closest.stet). That the same clues and digits always give the same grid, and
  the message's count, are only tested.
- **A rejection's picture** has the whole grid, with the cited clues lit and the others dimmed. A digit
  is marked as the player's exactly when they wrote it in that cell, and never as a guess (scene.stet).
- **A win's picture** lights just the core. The extra credit's pictures have their whole grids, with no
  digit marked as the player's (scene.stet). Which clue each shows as broken is only tested.

### Hints, reasons and breaks

It's proved that a deduction never rules out too much. That it rules out all that it should, and that
the page tries all the right deductions, with the puzzle's clues and no others, is only tested. So
below, a mark is *needed* if the page's deduction fails without it.

- **A hint** is a step of the puzzle's proof, or a clue of the core that hasn't been cited, and
  hints don't run out before the whole core is cited (hint.stet). Which step comes next, what it
  pencils in and that this is never a guess, and when its button is on, are only tested.
- **Every mark is either a guess or follows,** and rubbing out a list of marks removes just those
  (ledger.stet, notes.stet). That no mark which follows is called a guess is only tested.
- **Every reason is true:** no grid that obeys the basic rules, its clue and its listed marks has the
  digit (account.stet).
- **A mark that's said to follow has reasons that rest on no guess.** They list only marks that are
  needed, and going back from them ends (ledger.stet, account.stet). That's proved of the answer about
  a listed mark. Why?'s first answer, about a whole cell, is only proved to be true. That it accounts
  for every missing digit, and that a reason has the fewest steps back and then the fewest marks, are
  only tested.
- **Every break is true:** no grid obeys the basic rules, its listed marks and the clue, if any, that
  it names. Each of those marks is needed (breakage.stet). That the plainest break is chosen, and that
  one which rests on a guess is found and lists the right guesses, are only tested.
- **There's a real break exactly when a deduction breaks on the marks that are said to follow.** It
  lists no guess, and names a spare clue only if every real break would (puzzle.stet, breakage.stet).
- **The clues met on the whole way back from a real break are impossible by themselves**
  (way_back.stet). They may include spare ones.
- **When a break says to cite clues, they fit in a handful and are impossible.** Any other real break
  gives a count that's over a handful (advice.stet). That these are just the clues that a player
  meets, once each, and that citing them on the page wins, are only tested.

### Drawing

- **The places for a written digit's crossings** are inside their cell, and clear of each other, of the
  digit, and of any sign or badge, even a lit one (shapes.stet). That they're drawn there, and that
  everything is the size that the claim allows for, is only tested.

### Honors and the contents

- **Recording a verdict** adds an honor only for a win, adds extra credit only for a selection with
  nothing to spare, and never lowers an honor (honors.stet).
- **A book's list of exercises** has just those with an honor or with work that isn't blank, once
  each, the unproved first and each group by rising number (listing.stet).

## What's checked as it runs

- Each time that a puzzle is opened, its core is worked out and its proof is followed, including a
  proof that came from the composer. What's proved above is about the puzzles that pass. That the
  propositions and the exercises do pass is only tested.
- A filled grid is checked against the basic rules and its clues before it's drawn.

## What's only tested

- **That the rules are the right ones.** The solver, the judge, a rejection's grid and every
  proposition's core are compared with a separate list of all the Latin squares, of sides 3, 4 and 5
  (model.tests).
- **That the sentences are true.** A reader that has only the words works each one out for itself
  (reader.tests). It reads random steps of every kind and size, every proposition's proof, and the
  hints on 5 by 5 grids. It objects to a conclusion that offers a digit which its clue forbids, and
  the figures have to show what it knows.
- **That the page shows what was judged,** and gives the honor to the right puzzle. Page tests win
  all 24 propositions, are rejected in each, and read each one's clues back off its board.
- **That exercises follow their book's recipe** for clues, depth and length of proof, and that an
  address keeps its clues. The tests try a few from each book. Nothing proves that composing ends,
  though it did for the first 20,000 of each book.
- That no two propositions share more than three clues, and that no two puzzles are saved under one
  key, counting the three that were replaced.
- That a handful is fewer than all of a puzzle's clues.
- **That the marks which follow are just the ones that should,** in the fewest steps. They're compared
  with a model that tries every deduction from every choice of marks (ledger_model.tests). The reader
  checks the reasons' words, knowing only the marks that they list.
- **That a reason lists the fewest marks, and is then the plainest.** On crowded grids, every deduction
  is tried from every choice of marks that would beat it (best_reason.tests).
- That hints agree with the board and lead to a real break, after any one guess or random pencil work.
- That a proof which has emptied a cell ends by saying so.
- That the pencil stays quick. test/penciling.mjs fills 5 by 5 grids with marks in Chromium, where a
  press has usually taken 5 ms, and at worst about 35.
- That the page works without WebAssembly (test/hardened.mjs). With a JIT, Book IV's exercises have
  usually opened in a quarter of a second in Chromium, and without one in three seconds.
- That trying clues leaves the pencil marks, their saved copy and Undo as they were.
- That a rejection comes quickly. test/rejection.mjs times the slowest written digits that a search
  turned up on 5 by 5 grids, which have taken 10 to 90 ms in Chromium.
- Pencil marks, how guesses, reasons and breaks are shown, Undo, held keys, the focus, addresses,
  saving and two tabs at once, including a tab that has missed the other's saves.

## The code

It's all in site/src, with each file's tests and styles beside it. The tests share helpers,
page_helpers, mark_helpers, model, ledger_model and reader.

| Part | Files |
|-|-|
| The rules, and judging | grid, clue, solver, verdict, puzzle, and closest, which builds a rejection's grid |
| Proofs | candidates, ways, deduction, argument, and explain and narrate, which find and word them |
| Puzzles | books, exercises, compose, scatter, place |
| The player's work | notes, work, hint, honors, listing, keys, and session and progress, which hold the state |
| Guesses, reasons and breaks | reason, ledger, best_reason, account, breakage, way_back, advice |
| Pictures | scene, shapes, board, easel |
| Screens | app, frame, desk, keyboard, asking, pad, remark, why, citations, rejection, words, proof_page, contents, help, leaflet |

It uses Stet's look, icons, dialog, toasts, shortcuts and extra/undo. It leaves the shortcuts' help
sheet, which would give each digit's two keys a row apiece, and list_keys, which moves along a list
and not over a grid. It also leaves tree_view for the reasons, which are several lines each and share
their marks, and are read one step at a time beside the board. The colors are after Oliver
Byrne's edition of Euclid.
