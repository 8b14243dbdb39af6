# Reviews

## 2027-01-06, at ff18a7f
**No bug found.** Keys below are typed at 80 by 24 with the help dismissed. `_` is Space, `!` is
Enter, and WALK is `hjhhhhhhjhhhjhhkhhkkkhhhhhhhk`.

### What I tried
All of it was on the built program, through a terminal.
- 200 random hunts at four sizes, about 32,000 keys, against a separate model that took the terrain
  and the beacon off the screen. The place, clock, meter, "Find now", chosen log entry, 3,631
  verdicts and every final score agreed. The hunts changed and took back earlier calls.
- The same hunts with all their keys sent at once. 198 ended on the same screen. The other two did
  on both reruns, so I had probably read the screen too early on a busy machine.
- A line at each of the 72 headings, uncalled, true and echo. No dot was over half a dot off course.
- About 1,000 deals at seven sizes, with the smallest, largest and thinnest forests. The slowest
  took 0.3 s. On the largest, with 280 called bearings, a key took under 0.1 s.
- Keys under both dialogs, in the log and after the hunt; `n` twice, and from seed 999999; pasted
  text; keypad and modified keys; bad seeds; no terminal; signals and a hangup.
- Resizing the help, the hunt, the log and the result from 0 by 0 to 500 by 150 and back, which
  restored each exactly.

### For the owner to decide
1. **"Find now" isn't the score that a find gets, once a call counts.** In seed 0, type `_t`, then
   `dd_t` nine times, then WALK. It shows 747, and `!` wins 547. After `dddDD_e` and WALK it shows
   809, and `!` wins 834. The ticket asks for the real score, but that would tell which calls are
   right. This is the open question in NOTES.md. README.md warns of it, and the screen doesn't.
2. **A line that runs right over the beacon can be an echo, and calling it true loses.** In seed 44,
   `aaAA_tqg` plots at the meter's peak, from a cliff's shadow. The revealed line goes through the
   beacon, and the call is marked wrong. That follows the rules, since what was heard came off a
   rock beside the beacon, but it looks like a mistake. By the model, about 1 peak heading in 300
   is like this.
3. **In a window under 80 by 24 the help is cut off, and the arrows don't scroll it.** At 80 by 20,
   it stops in the middle of the scoring, before "Press Space to go on". Down and `j` do nothing.
   Page Down shows the rest, but nothing says so.
4. **On the revealed map, a shared tile has the newest bearing's tag, and not the chosen one's.** In
   seed 0, type `dddDD_`, twelve `d` and `_qg`. Bearing 1 is chosen, and its tile says 02. NOTES.md
   gives the tag to the chosen one, though it may mean only the log.

The clearings' lead can be next to nothing: in seed 33, 60.71% of clearing tiles are in sight of the
beacon, and 60.65% of tree tiles. The owner has already settled that it needs no minimum.
