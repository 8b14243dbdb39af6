# Forest Beacon Hunt

A radio direction finding game for the terminal. A beacon is hidden in the forest, and the daylight
is running out. Take bearings, work out which are only echoes off the cliffs, and search where the
true ones cross.

    stet build
    tmp/main              # a new forest
    tmp/main --seed 3     # the same forest on any terminal of the same size

It's best at 80 by 24 or larger, with color and a font that has braille. The forest is grown to fill
the window.

| Key | What it does | Daylight used |
|-|-|-|
| Arrows or `hjkl` | Walk | 30 s in a clearing, 60 s under trees, 150 s in a thicket |
| `a` `d` | Turn the antenna 15° and listen, or 5° with Shift | 10 s |
| Space | Plot a bearing the way the antenna points | 1 min |
| Enter | Search your tile and the eight around it | 8 min |
| `?` `q` | Help, and quit or give up | |

The clock only runs when you act. Finding the beacon scores 500, and up to 500 more for the daylight
that's left. Afterward the map shows the beacon and the shadows that the cliffs cast. Up and Down
step through your bearings, tracing each echo back to the beacon, and `n` deals the next forest.

## Reading the signal
- The signal travels in straight lines and fades with distance. Rock blocks it, and any rock face
  that it reaches scatters a weaker echo. In a shadow you hear only echoes, or nothing.
- The dial charts all that you've heard from this tile. A wide or ragged lobe that points at rock is
  likely an echo.
- Leaves weaken the signal and flatten its peak. Clearings give sharp bearings, and are less often
  in shadow.
- Within four tiles of the beacon, with no rock between, the meter is pinned whichever way you point.

## What's proved, checked and tested
**Proved**
- Each signal that reaches you comes straight from the beacon, or by one bounce off a real rock, and
  passes through no rock. If nothing is in the way, the direct signal does reach you.
- Unless the meter is pinned, it reads 0 just when no signal arrives, and otherwise its loudest
  heading points within 20° of one that does.
- A bearing that's judged true points within 20° of a beacon that was in sight. One that's judged an
  echo points within 20° of a rock that was in sight of both you and the beacon.
- A bearing records where you stood and how the antenna pointed, and never changes.
- You're never in rock or off the map. Daylight never comes back, and a step or a new heading always
  costs some.
- You win just when you search on or next to the beacon. The debrief that reveals it is given only
  once the hunt is over.

These rely on the compass direction between two points, which is only tested.

**Checked on every deal:** there's a walk to the beacon that leaves 40 minutes to spare, by way of
two spots in clearings whose true bearings cross at 30° to 150°.

**Only tested**
- Which echoes are heard, how loud each signal is, and that the beacon is louder than its echoes.
- That open ground helps.
- All of the screen and the keys, including that drawn lines run the way the antenna pointed, and
  that the beacon isn't drawn early.
- That the dealer finds a forest, that its walk wins when it's played, and that a simulated player
  with only the map and the meter usually wins.
