# Reviews

## 2027-01-09, of a1716a6

One small bug. I found no fault in a verdict, a rejection's grid, a proof or the extra credit.

### The bug

**Why? doesn't always give the reason that lists the fewest marks.**

- Input: in Proposition 13 with nothing saved, cross out 4 and 5 in E1, and then write 3 there. Cross
  out 3 in E4, write 2 in D4, and cross out 1 in B1. There are no guesses. Press Why? in B1.
- The right answer: "Not 1" by D1 < E1, needing two marks, "E1 is 3" and "D4 is 2". README.md says
  "Of reasons that tie, the one that lists the fewest marks is given". The two reasons do tie, since
  the longest way back from each is one such digit and then "E4 isn't 3". The page gives the right
  answer if E1's two crossings are left out.
- What it did: it gave D1 < E1 with three marks, "E1 isn't 4", "E1 isn't 5" and "D4 is 2".

The longer reason is still true, and it's rare. A search of 1,440 games found seven with such a
reason, in Propositions 13, 18 and 23.

### For the owner to decide

1. **"Cite the clues that led here" can ask for more than a handful.** In Proposition 18, press Hint
   ten times, which reaches a real break, and go back through every mark that's listed. That meets
   eight clues, and the limit is seven. Cited in the order that I met them, the last, D5 + E5 = 7, is
   refused, and the other seven get "Not impossible yet". Nothing says that some of the eight are
   spare, until Hint is pressed again and names those to blame. Hints alone lead past the limit in
   Proposition 8 too, and in 60 of Book IV's first 200 exercises. So did 258 of 960 simulated games of
   sound steps on the propositions. No rule is broken, since the handful applies and reasons ignore
   which clues are spare. Should the break warn of it, or the limit give way?
2. **"Erase all" doesn't ask, and its Undo is easily lost.** Erase all, and then reload, or cite a clue
   of that puzzle in a second tab, which changes no mark. The marks are gone for good.
3. **When the browser has no room, marks last only while their puzzle is open.** Pencil and win
   Proposition 1, press Next puzzle, and come back by the contents. The grid is blank, though the honor
   shows. The page does say that it couldn't save.

### What I tried

- The built site in Chromium, by mouse, keys and touch, from 360 to 1920 pixels wide: all of the
  ticket's cases but the third, clashing digits, double clicks, keys behind a dialog, Caps Lock, odd
  addresses, Back, two tabs, full and blocked storage, dark mode and forced colors.
- A separate search for slow rejections on 5 by 5 grids. Its worst took about 160 ms: E4 < E5 in
  Proposition 14, with the rows 22222, 44404, 55545, 11141 and 22242 written.
- 1,000 exercises with numbers from 20,011 to 995,344. Each was composed, kept to its recipe, agreed
  with the list of Latin squares and had a proof that the tests' reader accepted.
- Hints from 2,400 sound and wild sets of marks, on 600 more exercises. None penciled in a guess or
  left the marks unchanged, and they always reached a real break.

I had no other browser, and no screen reader.

## 2027-01-09, of dbeb6be

A second look at the same code, where the first review didn't go. One small bug, in the drawing. I
found no wrong verdict, no false reason or break, and no new way to lose work.

### The bug

**A sign hides a crossing that a reason needs.**

- Input: in Proposition 8 with nothing saved, cross out 3 and 4 in A1, and then write 1 there. Cross
  out 2 in A2, and press Why? there. "Not 2" is by A2 < A1, and needs "A1 isn't 3" and "A1 isn't 4".
- The right answer: both crossings can be seen under A1's digit. README.md says that a covered
  crossing is "drawn under the digit while it's a guess, or while a reason or a break needs it".
- What it did: only the 4 can be seen. The 3 is behind the lit sign of A2 < A1, all but a sliver of
  its ring.

A covered 2 is hidden in the same way. On a 5 by 5, even a sign that isn't lit hides the lower half of
a covered 3: in Proposition 22, cross out 3 in B3 and write 1 there. The words and the count of guesses
are right in each case.

### For the owner to decide

1. **Why? can seem to get its arithmetic wrong.** In Proposition 1, write 2 in B2, cross out 3 in A2,
   and press Why? there. It says "Not 3. We know that A2 can't be 2, and B2 is 2. So by A2 < B2, A2 is
   1 or 4." But 4 isn't less than 2. Proposition 21 gave "We know that A4 is 5, and A5 can't be 5. So
   by A4 + A5 = 6, A5 is 1, 3 or 4." Such a sentence is true, and leaves out just the digit that was
   asked about, so no rule is broken. But it offers digits that its own clue forbids, where a proof's
   sentence in the same words doesn't. About 1 in 80 answers in my random games did this. Should it
   end "A2 can't be 3"?
2. **A screen reader isn't told which clue is spare.** Win Proposition 1 with C1 < D1 cited too. The
   page says "The proof has no use for the dimmed clue", but only styling marks it, and Chromium's
   accessibility tree names all four alike. The player has to work it out from the proof's steps.
3. **Without WebAssembly the page is blank, and doesn't say why.** I saw this in Chromium with
   `--js-flags=--jitless`, at Proposition 1, though only exercises are composed in it. Some browsers'
   hardened modes turn it off.
4. **Crossing out a digit rubs out the one that's written in that cell.** Write 2 in B2, and cross out
   1 there. The 2 goes. It's deliberate, and Undo brings it back, but neither README.md nor How to
   play says so.

### What I tried

All of it was on the released site, in Chromium.

- 193 random games of 200 moves, on all 24 propositions and on exercises from each book, checked
  against my own list of Latin squares. They had 2,209 rejections, 1,340 wins and 17,721 answers from
  Why?. I checked each verdict, grid, count of kept digits, reason and break, the words of reasons
  about what a cell holds, and Undo and Redo. After each game, a reload drew the same board.
- Opening an exercise with the network gone, and with the worker's script missing or slow. Opening a
  dialog while one is composed, and pressing Back with one open.
- A tab that was frozen, and one that came back from the browser's Back cache, while another tab
  changed the work. Both kept the other's marks, and their Undo erased nothing.
- French, German and Russian keys, the number pad and keys with Ctrl or Alt. The letters go by what's
  typed, so on a Russian layout the key in Q's place crosses nothing out. The pad still does.
- A 320 pixel screen, phones on their sides, and printing a proof from dark mode. On paper the cited
  clues are pale gray, but can be read.

I too had no other browser, and no screen reader.
