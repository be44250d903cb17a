# Reviews

## 2027-01-09, of a1716a6

One small bug. I found no fault in a verdict, a rejection's grid, a proof or the extra credit.

### The bug

**Why? doesn't always give the reason that lists the fewest marks.**

- Input: in Proposition 13 with nothing saved, cross out 4 and 5 in E1, and then write 3 there. Cross
  out 3 in E4, write 2 in D4, and cross out 1 in B1. There are no guesses. Press Why? in B1.
- The right answer: "Not 1" by D1 < E1, needing two marks, "E1 is 3" and "D4 is 2". README.md says
  "Of reasons that tie, the one that lists the fewest marks is given". The two reasons do tie, since
  the longest way back from each is one such digit and then "E4 isn't 3". The page gives the right
  answer if E1's two crossings are left out.
- What it did: it gave D1 < E1 with three marks, "E1 isn't 4", "E1 isn't 5" and "D4 is 2".

The longer reason is still true, and it's rare. A search of 1,440 games found seven with such a
reason, in Propositions 13, 18 and 23.

### For the owner to decide

1. **"Cite the clues that led here" can ask for more than a handful.** In Proposition 18, press Hint
   ten times, which reaches a real break, and go back through every mark that's listed. That meets
   eight clues, and the limit is seven. Cited in the order that I met them, the last, D5 + E5 = 7, is
   refused, and the other seven get "Not impossible yet". Nothing says that some of the eight are
   spare, until Hint is pressed again and names those to blame. Hints alone lead past the limit in
   Proposition 8 too, and in 60 of Book IV's first 200 exercises. So did 258 of 960 simulated games of
   sound steps on the propositions. No rule is broken, since the handful applies and reasons ignore
   which clues are spare. Should the break warn of it, or the limit give way?
2. **"Erase all" doesn't ask, and its Undo is easily lost.** Erase all, and then reload, or cite a clue
   of that puzzle in a second tab, which changes no mark. The marks are gone for good.
3. **When the browser has no room, marks last only while their puzzle is open.** Pencil and win
   Proposition 1, press Next puzzle, and come back by the contents. The grid is blank, though the honor
   shows. The page does say that it couldn't save.

### What I tried

- The built site in Chromium, by mouse, keys and touch, from 360 to 1920 pixels wide: all of the
  ticket's cases but the third, clashing digits, double clicks, keys behind a dialog, Caps Lock, odd
  addresses, Back, two tabs, full and blocked storage, dark mode and forced colors.
- A separate search for slow rejections on 5 by 5 grids. Its worst took about 160 ms: E4 < E5 in
  Proposition 14, with the rows 22222, 44404, 55545, 11141 and 22242 written.
- 1,000 exercises with numbers from 20,011 to 995,344. Each was composed, kept to its recipe, agreed
  with the list of Latin squares and had a proof that the tests' reader accepted.
- Hints from 2,400 sound and wild sets of marks, on 600 more exercises. None penciled in a guess or
  left the marks unchanged, and they always reached a real break.

I had no other browser, and no screen reader.
