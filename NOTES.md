# Notes

## Rules that must always hold
1. **The meter never lies, and a false bearing always has a cliff to explain it.** All that I hear
   comes straight from the beacon or by one bounce off a real cliff, and none of it passes through
   rock. The loudest direction points at one or the other, and afterward the map tells me truly
   which.
2. **Moving to open ground helps.** A clearing gives a louder and sharper peak than leaves would on
   the same spot, and in every forest, clearings are less often in shadow than trees or thickets.
3. **Every forest can be won.** I can walk to the beacon before dark, with time to spare for taking
   bearings on the way, and I win just when I search where it is.
4. **Walking and listening use up daylight,** which never comes back, and I never walk through rock.
   Showing "Find now" uses none, and changes no score.
5. **A bearing stays as I plotted it.** Its line runs from where I stood, the way the antenna
   pointed, and the log shows what the meter really showed. Only my call on it can change, and a
   call never changes a reading, a verdict, the daylight or where a line runs.
6. **Until the hunt is over, the beacon stays hidden,** and nothing tells me whether a call is right
   or where the shadows are.
7. **I can always tell a cliff from ground that I can walk on,** even where a line crosses it.
8. **A line is never drawn in the color of what's behind it.**
9. **On the revealed map, ground in shadow never looks like ground that's in sight of the beacon.**

## Other rules that a player would notice

### The forest
- A forest is from 24 by 16 to 200 by 100 tiles, and a tile is two columns wide. Resizing doesn't
  change a hunt that has begun.
- Daylight is 40 minutes, plus a minute for each tile of the forest's width and height, rounded down
  to 5 minutes. It gives no clue to where the beacon is.
- The beacon is in sight of the middles of at least two thirds of the clearings. The clearings' lead
  over trees and thickets has no minimum.
- Seeds run from 0 to 999999, and `n` takes the next one. Nothing is saved.

### Bearings
- A bearing is judged by the signal that was loudest at its heading, and in a tie, by the one that's
  nearest to the line. Where the meter is pinned, that signal is always the beacon's. A line that
  misses it by over 20° is a stray, and no cliff is blamed. Any line from the beacon's tile is true.
- Lines can't be erased. Their tags on the map show the last two digits of their numbers.
- The log opens only once there's a bearing, with the newest chosen, and the choice wraps round.
  While it's open, I can't walk, turn, plot or search, but help and leaving work.
- A call that's both pinned and a repeat is put down to the meter. A repeat names the first call
  that it repeats.

### The map
- A map that doesn't fit scrolls to me, or in the log to the chosen bearing's tile, or once it's
  revealed to the beacon.
- In the log, the chosen line runs on a violet band, and the antenna is left off the map.
- The chosen line, in the log or afterward, is underlined over rock, and with no color, all along.
- Rock is gray under any line, or with no color, in reverse video, and a gray line is paler over it.
  A cliff shows its peaks at any time of day, unless a line or a mark covers them.
- Once the light starts to fade, my trail doesn't show under a line or the antenna.
- During a hunt, a line that's called an echo goes under the other lines, even while it's chosen.
- Where bearings share a tile, the tag is the chosen one's, or else the newest one's. During a hunt,
  one that isn't called an echo comes before one that is.
- With no color, a line that's called true is bold and thicker, within the same cells, and an echo
  is dim, except over rock. Both show even where the antenna lies on the line.
- With 16 colors, the map doesn't darken at dusk, and my trail doesn't show. During a hunt, each
  ground keeps the legend's background, except under the log's band or a mark. No ground ever has
  the cliffs' background, so the tag of a gray line is a paler gray.

### The revealed map
- Ground in shadow is hatched (░), in a different blue for each ground, and the legend shows all
  three. With no color it's dim as well, which shows where a line or a search covers the hatching.
  My trail through it is a brighter blue, with 256 colors or more. Rock is never shaded.
- In color, a true line, an echo and a stray differ on every ground, and each looks different once
  it's chosen. With 16 colors, only an echo gets brighter, and so the chosen line is underlined all
  along.
- The chosen echo's cliff is marked »« in amber, and every other echoing cliff )) in red.

### The panel and the help
- The meter is live during a walk, and the dial is cleared at each step. A spoke's length is in
  proportion to its reading, so only a pinned meter's spokes reach the rim.
- The daylight turns from amber to red with a fifth of it left, and the signal from green to red
  when the meter is pinned.
- With fewer than 19 rows, the dial may be cut off, and the meter moves above it. All of the meter
  shows down to 9 rows, and so do the log's chosen entry, its ground and why its call doesn't count.
- "Find now" is under the meter, or under the dial in the log, and shows with 20 rows or more. With
  19, it shows only in a log of one bearing. The log's list leaves room for it, but not by shrinking
  below two entries. While a call counts, its row reads like "Find 945 ± calls".
- After any hunt, the list shows each call as right, wrong or not counted, and how many of those
  that count were right. A win shows its parts: the find, the daylight and the calls. If the window
  is too short for the chosen entry as well, the legend is left out and the parts share a row.
- The help flows to the window's width, up to 80 columns, and shows whole at 80 by 24. Where it
  doesn't fit, Up, Down, `k` and `j` scroll it by a row, and Page Up and Page Down by a page. Down
  to 40 by 9, its last row always says how to go on, and how to scroll if any is out of sight.
