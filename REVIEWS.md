# Reviews

## 2027-01-06, at ff18a7f
**No bug found.** Keys below are typed at 80 by 24 with the help dismissed. `_` is Space, `!` is
Enter, and WALK is `hjhhhhhhjhhhjhhkhhkkkhhhhhhhk`.

### What I tried
All of it was on the built program, through a terminal.
- 200 random hunts at four sizes, about 32,000 keys, against a separate model that took the terrain
  and the beacon off the screen. The place, clock, meter, "Find now", chosen log entry, 3,631
  verdicts and every final score agreed. The hunts changed and took back earlier calls.
- The same hunts with all their keys sent at once. 198 ended on the same screen. The other two did
  on both reruns, so I had probably read the screen too early on a busy machine.
- A line at each of the 72 headings, uncalled, true and echo. No dot was over half a dot off course.
- About 1,000 deals at seven sizes, with the smallest, largest and thinnest forests. The slowest
  took 0.3 s. On the largest, with 280 called bearings, a key took under 0.1 s.
- Keys under both dialogs, in the log and after the hunt; `n` twice, and from seed 999999; pasted
  text; keypad and modified keys; bad seeds; no terminal; signals and a hangup.
- Resizing the help, the hunt, the log and the result from 0 by 0 to 500 by 150 and back, which
  restored each exactly.

### For the owner to decide
1. **"Find now" isn't the score that a find gets, once a call counts.** In seed 0, type `_t`, then
   `dd_t` nine times, then WALK. It shows 747, and `!` wins 547. After `dddDD_e` and WALK it shows
   809, and `!` wins 834. The ticket asks for the real score, but that would tell which calls are
   right. This is the open question in NOTES.md. README.md warns of it, and the screen doesn't.
2. **A line that runs right over the beacon can be an echo, and calling it true loses.** In seed 44,
   `aaAA_tqg` plots at the meter's peak, from a cliff's shadow. The revealed line goes through the
   beacon, and the call is marked wrong. That follows the rules, since what was heard came off a
   rock beside the beacon, but it looks like a mistake. By the model, about 1 peak heading in 300
   is like this.
3. **In a window under 80 by 24 the help is cut off, and the arrows don't scroll it.** At 80 by 20,
   it stops in the middle of the scoring, before "Press Space to go on". Down and `j` do nothing.
   Page Down shows the rest, but nothing says so.
4. **On the revealed map, a shared tile has the newest bearing's tag, and not the chosen one's.** In
   seed 0, type `dddDD_`, twelve `d` and `_qg`. Bearing 1 is chosen, and its tile says 02. NOTES.md
   gives the tag to the chosen one, though it may mean only the log.

The clearings' lead can be next to nothing: in seed 33, 60.71% of clearing tiles are in sight of the
beacon, and 60.65% of tree tiles. The owner has already settled that it needs no minimum.

## 2027-01-06, a second review, at f26fccd
**No bug found.** I looked where the first review didn't. Keys are written as above.

### What I tried
It was on the built program, through a terminal, except where I name a test or my own model.
- The dial and the revealed map, in 240 hunts at three sizes, against that model. 2,400 dials, live
  and in the log, the shading of 437,000 tiles, and the marked cliff and trace of 532 echoes agreed.
- Full color, 256 colors, 16 and none, by day, through dusk, in the log and after the hunt.
- A player that knew the map and the meter's formula, but not the beacon, on 15 seeds at each size.
  It won all at 80 by 24 and 200 by 55, 14 at 420 by 102, 14 at 68 by 102, and 12 at 420 by 18.
- Ctrl-Z in the log, a resize and `fg`; piped input and output; bytes that aren't UTF-8, other
  alphabets, mouse and focus reports, and a terminal's replies. An arrow key whose bytes come 60 ms
  apart is read as separate keys, so Left turns the antenna 5°. At 30 ms it walks.
- `n` after a resize, which dealt the same forest as `--seed` at five sizes. 1,000 hunts in a row
  ended at 4 MB. The largest forest, played until dark, was revealed in 0.2 s.
- Whether a clearing is sharper in a shadow too, which isn't proved. By the model, its top is flat
  for more headings than under trees on only 25 of 10,405 tiles. I followed up one in a test, seed
  54 after `kk`, and its lobe as a whole is still the narrower.

### For the owner to decide
The counts are from the model, over seeds 0 to 299.

5. **From a start in shadow, the nearest open ground is usually in shadow too.** 153 hunts start in
   shadow under leaves, and in 108 the clearing tile that's quickest to reach is also hidden from
   the beacon. The spec says that "moving to open ground helps". README.md warns that a clearing
   may be in shadow, but not that it's likely. The panel says "Open ground: sharp" there all the
   same, even in seed 54 after `kk`, where the meter reads 44 all the way from 015° to 035°.
6. **A perfectly aimed echo's line can touch no rock at all.** In seed 572, `D_t` plots from a
   clearing at the one loudest heading, and the line passes beside every cliff. After `qg` it's an
   echo, and the call is wrong. A cliff does explain it, but the help's only clue is a line that
   "runs into bare rock". In a shadow, 4% of peak headings miss all rock from a clearing, 15% from
   trees and 21% from a thicket.
7. **In the log, the chosen line's band hides the cliffs that it crosses.** In seed 0, type
   `aaaaaa_` and Tab. Nine rock tiles on the line turn the same violet as the trees, and a cliff six
   tiles long vanishes, just when I'm deciding whether the line runs into rock. With the log shut,
   they're gray under the line.
8. **"Dark: radio shadow" can mislead on the revealed map.** In seed 0, a thicket in sight of the
   beacon is darker than a clearing in shadow. With 16 colors (`TERM=xterm`), it has exactly the
   colors of trees in shadow. With `NO_COLOR=1`, no shadow shows at all, and during a hunt a line
   that's called true looks like an uncalled one.
9. **Once night falls, one `q` quits, and the result is lost.** In seed 0, type eleven `!`, then
   `_aaaaaa`. The last `a` ends the hunt, and a slip onto `q` beside it closes the game, perhaps
   before I've seen the beacon or the seed. A moment earlier it would have asked.
