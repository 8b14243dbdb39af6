# Forest Beacon Hunt

A radio direction finding game for the terminal. A beacon is hidden in the forest, and the daylight
is running out. Take bearings, work out which are only echoes off the cliffs, and search where the
true ones cross.

    stet build
    tmp/main              # a new forest
    tmp/main --seed 3     # the same forest on any terminal of the same size

It's best at 80 by 24 or larger, with color and a font that has braille. The forest is grown to fill
the window. In a smaller one, Up and Down or `k` `j` scroll the help. With only 16 colors, the map
doesn't darken at dusk or show your trail.

| Key | What it does | Daylight used |
|-|-|-|
| Arrows or `hjkl` | Walk | 30 s in a clearing, 60 s under trees, 150 s in a thicket |
| `a` `d` | Turn the antenna 15° and listen, or 5° with Shift | 10 s |
| Space | Plot a bearing the way the antenna points | 1 min |
| Enter | Search your tile and the eight around it | 8 min |
| Tab | Open or shut the log, where Up and Down or `k` `j` choose a bearing, and Esc shuts it too | |
| `t` `e` `u` | Call the chosen bearing true or an echo, or take the call back. With the log shut, it's the newest | |
| `?` `q` | Help, and quit or give up | |

The clock only runs when you act. Finding the beacon scores 500, up to 500 more for the daylight
that's left, and up to 200 more or less for your calls. Afterward the map shows the beacon, and
hatches the shadows that the cliffs cast in blue. The list shows which calls were right. Up and Down
step through your bearings, marking each echo's cliff with »« and tracing it back to the beacon, and
`n` deals the next forest.

During a hunt, "Find now" beside the map is what you'd score if you searched this moment and found
the beacon, allowing for the search's 8 minutes. It leaves out the points for your calls, since they
would tell you which are right, and so it says "± calls" while any call counts. A window with fewer
than 20 rows may have no room for it.

## The log and calls
- The log keeps each bearing's heading, reading, ground and dial, as they were when you plotted it.
- A line is amber until you call it, blue if you call it true, and faint and broken if you call it
  an echo. With no color, a true line is thicker. You can change a call until the hunt ends.
- After the hunt, each bearing gets a verdict: true, an echo, or a stray, which was badly aimed or
  had no signal. It goes by what you heard, so a line from a shadow is never true, even if it
  crosses the beacon.
- A call earns 25 if it's the bearing's verdict, and otherwise loses 25, so any call on a stray
  loses. The sum is held between −200 and 200. A hunt that's lost or given up scores 0.
- A call doesn't count if the meter was pinned. Nor does a repeat, where an earlier bearing whose
  call counts was plotted within three tiles, both across and down, and points within 20° of it.
  The log marks both with ×.

## Reading the signal
- The signal travels in straight lines and fades with distance. Rock blocks it, and any rock face
  that it reaches scatters a weaker echo. In a shadow you hear only echoes, or nothing.
- The dial charts all that you've heard from this tile. A wide or ragged lobe that points at rock is
  likely an echo.
- Leaves weaken the signal and flatten its peak. Clearings give sharp bearings. In each forest
  they're less often in shadow than trees or thickets are, but any one clearing may be.
- Within four tiles of the beacon, with no rock between, the meter is pinned whichever way you point.

## What's proved, checked and tested
Here, "in sight" means that no rock is in the way, and "pinned" that the meter reads 100.

**Proved**
- The signal
  - Each signal that reaches you comes straight from the beacon, or by one bounce off a real rock,
    and passes through no rock. Only a rock that its line touches can stop it.
  - None is left out. You get the direct signal if nothing is in the way, and an echo from every
    rock face that's in sight of both you and the beacon.
  - The meter is pinned just when the beacon is in sight and within four tiles, as the crow flies.
    It reads 0 just when no signal reaches you.
  - Anywhere else, its loudest heading points within 20° of a signal that reaches you. If the beacon
    is in sight, that signal is the beacon's own, and never an echo.
- Open ground, where there's a signal and the meter isn't pinned
  - A clearing's peak is louder than it would be if that same tile had trees or a thicket.
  - A clearing's peak is sharper. This is proved only with the beacon in sight: the loudest heading
    is then within 2° of it, while under leaves the peak is flat for at least 8° to each side.
- The hunt
  - Each action uses just the daylight in the table above, or all that's left. Walking into a cliff
    or the edge uses none, and daylight never comes back.
  - You move a tile at a time, only by walking, and are never in rock or off the map. Only a turn
    moves the antenna, and by just the angle that's asked for.
  - A bearing records where you stood, how the antenna pointed, and what the meter read at that
    heading and at each that you'd swept from there. It starts uncalled, and only its call changes.
  - You win just when you search on or next to the beacon.
  - Every forest that's dealt can be won, by someone who knows the way. There's a walk to the beacon
    that wins even if you stop at two clearings to take bearings, for under 40 minutes in all.
- Calls and the score
  - A call changes nothing in the hunt but that bearing's call, and nothing at all once it's over.
  - A call counts just when the meter wasn't pinned and it isn't a repeat. No two calls that count
    are within three tiles and 20° of each other.
  - A call that counts is right just when it's the bearing's verdict.
  - A win scores its three parts as above, which come to between 300 and 1200. Any other hunt
    scores 0.
  - "Find now" is 500, plus the points for any daylight that would be left after a search. A search
    that wins scores just that figure if no call counts. Otherwise, the calls add or take away up to
    200.
  - "± calls" is due just when you've called a bearing that was plotted with the meter not pinned,
    whichever way you called it. While it isn't due, a search that wins scores just the figure.
- The hidden beacon
  - The beacon's place, the verdicts and which calls were right are given out only once the hunt is
    over.
  - Until then, nothing that's drawn on the map depends on where the beacon is. The panel and the
    log depend on it only through the meter's readings, now and in the log.
  - The daylight that you start with depends only on the forest's size.
- The verdicts and the shadows
  - A bearing that's judged true points within 20° of a beacon that was in sight.
  - One that's judged an echo points within 20° of a rock that was in sight of both you and the
    beacon.
  - One is a stray only if there was no signal, or the loudest at its heading came from more than
    20° away. If several were equally loud, the one that's nearest to the line counts.
  - One that's plotted with the meter pinned is never an echo. It's true if it points within 20° of
    the beacon, and otherwise a stray. From the beacon's own tile, any direction counts as true.
  - The shadows are just the tiles that rock hides from the beacon.

**Where the proofs stop.** They take on trust the compass direction between two points, which is
tested on every offset that fits in the largest forest, and a few small tested helpers, such as
where a tile's center is. They don't rule out a crash or a hang. Apart from hiding the beacon, they
end before anything is drawn.

**Checked on every deal.** The game draws forests at random until one passes these checks, and it's
proved to deal no other.
- There's a walk to the beacon that leaves 40 minutes to spare, by way of two spots in clearings
  whose true bearings cross at 30° to 150°.
- A greater share of the clearing tiles are in sight of the beacon than of the tree tiles, or of the
  thicket tiles. The lead may be small, and a walk to a clearing can still take you into a shadow.
- There's some signal at the start.

**Only tested**
- The meter's actual numbers, and that the signal fades with distance.
- The keys, and all that's drawn: that lines, the dial's spokes and its needle run the way the
  antenna pointed, that the panel and the spokes' lengths show the meter's readings, and the
  revealed map's lines, colors, shadows and traces of echoes.
- The log on the screen: that it shows what was recorded, that a call goes to the bearing that you
  chose, and that you can't act while it's open. Also how called lines look, that a call doesn't
  move one, and that the final list and score show what was worked out.
- That the screen shows "Find now" and "± calls" as they were worked out, only during a hunt, and
  where there's room.
- In full color, 256 colors, 16 and none: that rock still looks like rock under a line, that each
  call's line has its own look, and that ground in shadow never looks like ground in sight.
- In full color, 256 colors and 16: that no line has the color of what's behind it, and that a line
  on the revealed map shows its verdict and whether it's chosen.
- That cliffs show their peaks at any time of day. With 16 colors, also that no ground has their
  background, and that during a hunt each ground keeps the legend's.
- That the revealed map picks out the chosen bearing's tag and cliff.
- That all of the help can be read, in windows down to 40 by 9.
- That the whole screen, with its notices and dialogs, doesn't give away the beacon, the shadows, or
  whether a call is right.
- That some forest passes the checks, and that the beacon is a good way off.
- That you can find the beacon without knowing the way. A simulated player with only the map and the
  meter wins at least 30 of 40 hunts at 80 by 24.
