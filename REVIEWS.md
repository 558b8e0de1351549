# Reviews

## 2027-01-06, of 9d467ed: no bug found

### What I tried
- **Actions.** A separate model, written from NOTES.md, on 21,000 encounters with a risk, each at
  seven times from 2:00 to 4:00. It agreed on whether an action is asked, what's offered and right,
  what she does, how near we pass, when the run ends, and which wrong turns cross ahead as we give
  way. Whenever waiting dropped the question, the cause really was too little sea room.
- **Drawing.** 99,000 frames of runs, at six sizes, each had just her lights, in order. 68,000
  frames of the smallest replay each had both names and her letters, and a cross only for a
  collision. A miss on any line under Lights brought it back 1.4 to 2 times as often.
- **The built program, on a terminal.** 80 by 20 and 400 by 120, shrinking it at the question,
  several keys at once, the help at the question, Ctrl-Z, odd seeds, and a pipe in place of a
  terminal. Q, Ctrl-C and closing the terminal at the question each saved the round.
- **Progress.** Two copies at once, and a file that was empty, cut short, doubled, out of range or
  at the largest count. Also one that was deleted, replaced or mended during a watch, or reached
  through a link. Nothing was lost without a warning.

### For the owner to decide
None of these breaks a rule as it's written. Each seed is with fresh progress.

1. **A wrong action can be lived down without ever choosing a right one.** With `--seed 89`, press
   Enter, U, W, W, B, 1, ↑, Q. We collide, and "Overtaking under engine" is missed. Keep that
   progress, and with `--seed 115` press the same keys without ↑. That counts as one of the two
   right answers that clear the star. So does any round that asks for no action.
2. **A slow trainee is spared the closest encounters** (the open question in NOTES.md). With
   `--seed 23`, press Enter, S, W, W, B, 1, and an action is asked. With four Ws it isn't, and the
   round is "1 of 1 right". By item 1, that also makes the situation rarer.
3. **The logbook can mark lights that showed for a fifth of a second.** With `--seed 2401`, she's a
   lone stern light from 0:02. Press Enter, and a moment later S, W, W, B, 4. The review says "We
   saw her green", and the logbook has "Power, under 50 m 0/1 *" and "Lone stern light -". A lucky
   P is marked right. U is right too, so it can be answered. This was 1 seed in 4,000, and the next
   shortest showing was 3 seconds. Should it be thrown out as borderline?
4. **One Enter too many loses the review.** Enter skips the run, and also leaves the review, which
   can't be brought back. With `--seed 89`, press Enter, U, W, W, B, 1, ↑, Enter, Enter. The run
   also ends by itself, so a single Enter that comes just too late would do the same.
5. **"We passed 0.03 miles off" can be shown,** though README.md gives 0.03 as the distance for a
   collision course. It's a little more, rounded down. With `--seed 3331`, type Enter, P, W, W, B, 1
   at once, so that the verdict is at 2:00, and then ←. That's about 60 m from a ship.
6. **A progress.json that's a link to another folder is neither read nor saved.** There's a warning,
   and the exit status is 1. Making the night-watch folder itself the link works.
7. **A round is lost if the program is killed outright at the question,** as NOTES.md says, even
   though its verdict has been marked by then.

## 2027-01-06, of e47c749: no bug found

The code is the same as in the review above, so I looked where that one didn't.

### What I tried
- **Verdicts.** A separate model of Rules 7, 12 to 15 and 18 agreed on 54,000 encounters, about
  3,000 from each situation. With fresh progress, they also met NOTES.md's shares: either answer
  under Rule 12, sail overtaking power, and how often an action is asked at 2:00 and at 4:00.
- **The watch and the explanations.** I played 6,000 of those at 80 by 20, with letters. The lights
  at 0:00 and 4:00 and the logged bearings matched the model. So did the review's rule, her range of
  headings and her tack, which way her bearing drew, and how far off she passes. Each review could
  be scrolled to its end. On 20,000 seeds, no right turn crossed ahead of a vessel making way that
  we gave way to, unless she showed both sidelights.
- **Keys.** 200,000 random keys, with sizes changing between 0 by 0, 80 by 150 and 300 by 20, made
  1,504 rounds. None panicked, each review opened with all its marks showing, and the score matched
  the logbook's totals. On a terminal, function, Alt and Ctrl keys swallowed no later key.
- **Color and time.** Seven kinds of `TERM` and none, and `NO_COLOR` against `FORCE_COLOR`. Whenever
  no color was sent, the lights were letters. The clock ran at ten times at 80 by 20, at 400 by 120
  and with B held down, and a long run took under eight seconds at both sizes.
- **Progress.** A state folder that was unset, empty, relative, new, oddly named, linked or not a
  folder. A file in an older form, or with a byte order mark, an unknown field or situation, or a
  situation twice. A save that ran out of room. SIGTERM, SIGINT and SIGQUIT at the question. Each
  saved the change, or warned and left any file as it was.

### For the owner to decide
None of these breaks a rule as it's written. Each seed is with fresh progress.

1. **A right action can pass a ship far inside the mile that "No risk" needs.** With `--seed 79`,
   press Enter, P, W, W, W, W, B, 1, →, Enter. That's marked right, and "we passed 0.29 miles off" a
   ship at 11 knots, with no word that it's close. Rule 8 in NOTES.md asks only for a quarter of a
   mile. About four in five right actions against a ship pass within a mile.
2. **↑ both scrolls the help and answers "Hold on".** With `--seed 89`, press Enter, U, W, W, B, 1,
   ?, ↓, ↓, ↑, ↑, ?, ↑. The one ↑ after the help has closed is the answer. It's a miss, and can't be
   taken back.
3. **A relative `XDG_STATE_HOME` is used as it is.** With `XDG_STATE_HOME=rel`, progress is saved
   under the current folder, so a watch begun in another folder wouldn't find it. The XDG convention
   is to ignore a relative path.
