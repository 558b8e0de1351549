# Reviews

## 2027-01-06, of 9d467ed: no bug found

### What I tried
- **Actions.** A separate model, written from NOTES.md, on 21,000 encounters with a risk, each at
  seven times from 2:00 to 4:00. It agreed on whether an action is asked, what's offered and right,
  what she does, how near we pass, when the run ends, and which wrong turns cross ahead as we give
  way. Whenever waiting dropped the question, the cause really was too little sea room.
- **Drawing.** 99,000 frames of runs, at six sizes, each had just her lights, in order. 68,000
  frames of the smallest replay each had both names and her letters, and a cross only for a
  collision. A miss on any line under Lights brought it back 1.4 to 2 times as often.
- **The built program, on a terminal.** 80 by 20 and 400 by 120, shrinking it at the question,
  several keys at once, the help at the question, Ctrl-Z, odd seeds, and a pipe in place of a
  terminal. Q, Ctrl-C and closing the terminal at the question each saved the round.
- **Progress.** Two copies at once, and a file that was empty, cut short, doubled, out of range or
  at the largest count. Also one that was deleted, replaced or mended during a watch, or reached
  through a link. Nothing was lost without a warning.

### For the owner to decide
None of these breaks a rule as it's written. Each seed is with fresh progress.

1. **A wrong action can be lived down without ever choosing a right one.** With `--seed 89`, press
   Enter, U, W, W, B, 1, ↑, Q. We collide, and "Overtaking under engine" is missed. Keep that
   progress, and with `--seed 115` press the same keys without ↑. That counts as one of the two
   right answers that clear the star. So does any round that asks for no action.
2. **A slow trainee is spared the closest encounters** (the open question in NOTES.md). With
   `--seed 23`, press Enter, S, W, W, B, 1, and an action is asked. With four Ws it isn't, and the
   round is "1 of 1 right". By item 1, that also makes the situation rarer.
3. **The logbook can mark lights that showed for a fifth of a second.** With `--seed 2401`, she's a
   lone stern light from 0:02. Press Enter, and a moment later S, W, W, B, 4. The review says "We
   saw her green", and the logbook has "Power, under 50 m 0/1 *" and "Lone stern light -". A lucky
   P is marked right. U is right too, so it can be answered. This was 1 seed in 4,000, and the next
   shortest showing was 3 seconds. Should it be thrown out as borderline?
4. **One Enter too many loses the review.** Enter skips the run, and also leaves the review, which
   can't be brought back. With `--seed 89`, press Enter, U, W, W, B, 1, ↑, Enter, Enter. The run
   also ends by itself, so a single Enter that comes just too late would do the same.
5. **"We passed 0.03 miles off" can be shown,** though README.md gives 0.03 as the distance for a
   collision course. It's a little more, rounded down. With `--seed 3331`, type Enter, P, W, W, B, 1
   at once, so that the verdict is at 2:00, and then ←. That's about 60 m from a ship.
6. **A progress.json that's a link to another folder is neither read nor saved.** There's a warning,
   and the exit status is 1. Making the night-watch folder itself the link works.
7. **A round is lost if the program is killed outright at the question,** as NOTES.md says, even
   though its verdict has been marked by then.
