# Forest Beacon Hunt

This is a radio direction finding game for the terminal. A beacon is hidden in the forest, and the
daylight is running out. You take bearings with an antenna, work out which are only echoes off the
cliffs, and search where the true ones cross.

Build it with the Stet toolchain, and then run it:

    stet build
    tmp/main              # a new forest
    tmp/main --seed 3     # the same forest on any terminal of the same size

The forest is grown to fill the window. The game is best at 80 by 24 or larger, with color and a
font that has braille.

## A first hunt
Make the window 80 columns by 24 rows, since another size deals another forest. Run
`tmp/main --seed 0`, and press Space to shut the help. You are the `@` on the right of the map.

1. Type `dddDD` to turn the antenna to 055°, where the signal peaks at 46. Press Space to plot a
   bearing. It says that the beacon is to the northeast.
2. The line runs into a cliff almost at once, so don't follow it. Type `e` to call it an echo.
3. Type `hjhhhhhh` to walk west to a clearing, where the panel says "Open ground: sharp".
4. Type `aaaaaaaaAA` to turn to 285°. The signal is 71, and comes from the other side of the forest.
   Press Space, and type `t` to call this bearing true.
5. Type `hhhhhhhkkkkkkk` to walk to a clearing in the north.
6. Type `aaAA` to turn to 245°, where the signal is 80. Press Space, and type `t`. The two blue
   lines cross near the west edge.
7. Type `jjjjhhhhhh` to walk next to the crossing. The panel says "Pinned: very close".
8. Press Enter to search. You find the beacon and score 832, with 3 of 3 calls right. The map now
   shows the cliff that sent the first bearing the wrong way.

## How to play
| Key | What it does | Daylight used |
|-|-|-|
| Arrows or `hjkl` | Walk | 30 s in a clearing, 60 s under trees, 150 s in a thicket |
| `a` `d` | Turn the antenna 15° and listen, or 5° with Shift | 10 s |
| Space | Plot a bearing the way the antenna points | 1 min |
| Enter | Search your tile and the eight around it | 8 min |
| Tab | Open or shut the log, where Up and Down or `k` `j` choose a bearing, and Esc shuts it too | |
| `t` `e` `u` | Call the chosen bearing true or an echo, or take the call back. With the log shut, it's the newest | |
| `?` `q` | Show the help, and quit or give up | |

The clock only runs when you act, and walking into a cliff or the edge takes no time. An action
that's begun in daylight is finished, so the last search can still win.

### Reading the signal
- The signal travels in straight lines and fades with distance. Rock blocks it, and any rock face
  that it reaches scatters a weaker echo. In a shadow you hear only echoes, or nothing.
- The dial charts all that you've heard from this tile. A wide or ragged lobe that points at rock is
  likely an echo.
- Leaves weaken the signal and flatten its peak. Clearings give sharp bearings. In each forest
  they're less often in shadow than trees or thickets are, but any one clearing may be.
- Within four tiles of the beacon, with no rock between, the meter is pinned at 100 whichever way
  you point.

### The log and calls
- The log keeps each bearing's heading, reading, ground and dial, as they were when you plotted it.
- A line is amber until you call it, blue if you call it true, and faint and broken if you call it
  an echo. With no color, a true line is thicker. You can change a call until the hunt ends.
- A call doesn't count if the meter was pinned. Nor does a repeat, where an earlier bearing whose
  call counts was plotted within three tiles, both across and down, and points within 20° of it.
  The log marks both with ×.

### The score and the debrief
When the hunt ends, the debrief gives each bearing a verdict: true, an echo, or a stray, which was
badly aimed or had no signal. It goes by what you heard, so a line from a shadow is never true, even
if it crosses the beacon. The map reveals the beacon, and hatches the cliffs' shadows in blue. Up
and Down step through your bearings, marking each echo's cliff with »« and tracing it back to the
beacon, and `n` deals the next forest.

Finding the beacon scores 500, and up to 500 more for the share of the daylight that's left. A call
that counts earns 25 if it's the bearing's verdict, and otherwise loses 25, so any call on a stray
loses. The calls' sum is held between −200 and 200. A hunt that's lost or given up scores 0.

During a hunt, "Find now" is what you'd score if you searched this moment and found the beacon,
allowing for the search's 8 minutes. It leaves out the points for your calls, since they would tell
you which are right, and so it says "± calls" while any call counts.

## What's proved, and what's only tested
`stet prove` checks the proofs, and `stet test --scripts` runs the tests. Here, "in sight" means
that no rock is in the way.

**These rules are proved.**
- **The meter.** Each signal comes straight from the beacon or by one bounce off a real rock, and
  passes through no rock. None that could reach you is left out. The meter is pinned just as said
  above, and reads 0 just when there's no signal. Elsewhere, its loudest heading is within 20° of a
  signal, which is the beacon's own if the beacon is in sight.
- **Open ground.** Where there's a signal and the meter isn't pinned, a clearing's peak is louder
  than leaves would give on that tile. That it's sharper is proved only with the beacon in sight.
- **The hunt.** Each action uses just the daylight in the table, or all that's left. You walk a tile
  at a time, and never into rock. A bearing keeps your place, heading and readings, and a call
  changes nothing but itself. You win just when you search on or next to the beacon.
- **The score.** Calls count, and hunts score, as said above. A win scores the "Find now" figure
  plus the calls' points, which are 0 unless "± calls" is due.
- **The verdicts.** A true bearing points within 20° of a beacon that was in sight, or was plotted
  on its tile. An echo points within 20° of a rock in sight of both you and the beacon. A stray had
  no signal, or the loudest at its heading came from more than 20° away. The shadows are just the
  tiles that rock hides from the beacon.
- **The hidden beacon.** Its place and the verdicts are given out only once the hunt is over. Until
  then, the map doesn't depend on where it is, and the panel and the log do only by the readings.

**These are checked on every deal.** The game draws forests at random until one passes, and it's
proved to deal no other. There's some signal at the start. A greater share of the clearing tiles are
in sight of the beacon than of the tree tiles, or of the thicket tiles. And there's a walk to the
beacon that leaves 40 minutes to spare, by way of two spots in clearings whose true bearings cross
at 30° to 150°. That walk is proved to win, for someone who knows the way.

**Where the proofs stop.** They take on trust the compass direction between two points, which is
tested on every offset that fits in the largest forest, and a few small tested helpers, such as
where a tile's center is. They don't rule out a crash or a hang. Apart from hiding the beacon, they
end before anything is drawn.

**The rest is only tested.**
- Tests check the meter's actual numbers, and that the signal fades with distance.
- They press the keys and read back what's drawn: that lines and the dial run the way the antenna
  pointed, that the panels show what was worked out, and that the help can be read down to 40 by 9.
- They check that each call's line, the cliffs and the shadows have their own looks in full color,
  256 colors, 16 and none, and that in color a revealed line shows its verdict. They also check that
  during a hunt the whole screen, with its notices and dialogs, gives nothing away.
- They check that some forest passes the dealer's checks, and that the beacon is a good way off. A
  simulated player with only the map and the meter wins at least 30 of 40 hunts at 80 by 24.
