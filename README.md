# Prove It Impossible

A puzzle page on which every grid has no solution. Each is a small Latin square with sums and
inequalities, one of which is a lie. Your job is to find the few clues that can't all be true.

1. **Pencil in what follows,** until something breaks. Choose a cell, and use the pad or the keys:
   1 to 5 write a digit, Q to T cross one out, and the arrows move. Hint takes one step for you.
2. **Cite the clues to blame,** from the list or by their badges on the grid.
3. **Try them.** If they can all be true, you're shown a grid in which they are, with the other clues
   dimmed. If they can't, you get an illustrated proof, and extra credit if none can be dropped.

There are 24 propositions in four books, and each book can compose new exercises. Every puzzle has an
address to share, and your work is kept in your browser.

It's written in Stet, whose pages are experimental. It has only been tried in Chromium.

    stet run --watch    # serves it at http://127.0.0.1:8080
    stet prove          # proves the claims
    stet test --scripts # runs the tests, some of which need Chromium
    stet release        # writes the site to site/dist, to be served at the top of a site

## The rules that it keeps

The *basic rules* are that each cell of an n by n grid holds a digit from 1 to n, and that no digit
repeats in a row or a column.

- A selection wins only when those clues alone are impossible under the basic rules.
- A rejected selection comes with a filled grid that satisfies it.
- Extra credit requires that removing any single clue makes the selection solvable.

The brief left these open, and they were decided here.

- A *handful* is two more clues than are needed. Without a limit, citing every clue would always win.
- Each puzzle has one *core*, the clues that every winning selection contains. So there's no
  shortcut, and the proof never has to guess.
- A sum that turns a corner may repeat a digit at its two ends.
- Hints and retries cost nothing. A win with spare clues shows which they are, and dropping them
  still earns the extra credit.

## What's proved

These hold for every grid and every selection, whenever the code gives an answer.

- **The three rules above** (verdict.stet, solver.stet). It's also proved that impossible clues are
  never rejected, that a win without extra credit really has a clue to spare, and that judging ends.
- **Every puzzle has no solution,** and a selection from it is impossible exactly when it has the
  whole core (puzzle.stet). Clues are checked for this each time that a puzzle is opened.
- **Every proof is valid.** It starts from a blank grid, each step strikes out only digits that the
  basic rules, that step's clue and the earlier steps forbid, and it ends in a contradiction
  (argument.stet, reason.stet). It uses no clue that the winning selection lacks.
- **Recording a verdict** adds an honor only for a win, adds extra credit only for a selection with
  nothing to spare, and never lowers an honor (honors.stet).

## What's only tested

- That the code's definitions of the basic rules and the clues, on which the claims rest, are the
  right ones. Verdicts are compared with a separate list of all 576 Latin squares of side 4.
- That the page passes your selection to the judge, and shows what comes back. That includes the
  figures, the dimming and the proof's sentences. Page tests win all 24 propositions.
- That the composer finds a puzzle, and how deep it is and how short its proof is. Nothing proves
  that composing ends. It took under a second for each of 25 exercises of the hardest kind.
- The limit of a handful, pencil marks, hints, Undo, addresses, saving and two tabs at once.

## The code

It's all in site/src, with each file's tests and styles beside it.

| Part | Files |
|-|-|
| The rules, and judging | grid, clue, solver, verdict, puzzle |
| Proofs | marks, ways, reason, argument, and explain and narrate, which find and word them |
| Puzzles | books, exercises, compose, scatter, place |
| The player's work | notes, work, hint, honors, keys, and session and progress, which hold the state |
| Pictures | scene, shapes, board, easel |
| Screens | app, frame, desk, pad, remark, words, proof_page, contents, help, leaflet |

It uses Stet's look, icons, dialog, toasts, shortcuts and extra/undo. It leaves the shortcuts' help
sheet, which would give each digit's two keys a row apiece, and list_keys, which moves along a list
and not over a grid. The colors are after Oliver Byrne's edition of Euclid.
