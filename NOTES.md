# Notes

## Open questions about the spec
None.

## Rules that must always hold
1. **The meter never lies.** All that I hear comes straight from the beacon or by one bounce off a
   real cliff, and none of it passes through rock.
2. **A false bearing always has a cliff to explain it.** The loudest direction points at the beacon
   or at a cliff that echoes it, and afterward the map tells me truly which.
3. **Moving to open ground helps.** A clearing gives a louder and sharper peak than leaves would on
   the same spot, and in every forest, clearings are less often in shadow than trees or thickets.
4. **Every forest can be won.** I can walk to the beacon before dark, with time to spare for taking
   bearings on the way.
5. **A plotted line runs from where I stood, the way the antenna pointed,** and stays there.
6. **Walking and listening use up daylight,** which never comes back, and I never walk through rock.
7. **The beacon stays hidden until the hunt is over,** and I win just when I search where it is.
8. **The log shows what the meter really showed when I plotted,** and only my call on an entry can
   ever change.
9. **Until the hunt is over, nothing tells me whether a call is right, or where the shadows are.**
10. **A call never changes a reading, a verdict, the daylight or where a line runs.**
11. **Showing "Find now" uses no daylight, and changes no final score.**
12. **I can always see where a plotted line crosses rock.**
13. **On the revealed map, ground in shadow never looks like ground that's in sight of the beacon.**
14. **A line is never drawn in the color of what's behind it.**
15. **I can always tell a cliff from ground that I can walk on.**

## Other rules that a player would notice
- "Open ground" is a clearing. A clearing can still be in a cliff's shadow, and the clearings' lead
  over trees and thickets has no minimum.
- A forest is from 24 by 16 to 200 by 100 tiles, and a tile is two columns wide. If the window is
  too small for it, the map scrolls. Resizing doesn't change a hunt that has begun.
- With fewer than 19 rows, the meter moves above the dial, which may be cut off. All of the meter
  shows down to 9 rows.
- Daylight is 40 minutes, plus a minute for each tile of the forest's width and height, rounded down
  to 5 minutes. It gives no clue to where the beacon is.
- An action that's begun in daylight is finished, so the last search can still win.
- Walking into a cliff or the edge of the map takes no time.
- The meter stays live during a walk, and the dial is cleared at each step. A spoke's length is in
  proportion to its reading, so only a pinned meter's spokes reach the rim.
- The beacon is a good way from the start, where there's always some signal. It's in sight of the
  middles of at least two thirds of the clearings.
- A bearing is judged by the signal that was loudest at its heading, and in a tie, by the one that's
  nearest to the line. It's a stray if that came from more than 20° away, or if there was none.
  Where the meter is pinned, that signal is always the beacon's, and any line from the beacon's own
  tile is true.
- A badly aimed line is a stray, and no cliff is blamed for it. A line on the beacon's signal is
  true even if it misses by 20°.
- Ground in shadow is hatched (░), in a different blue for each ground, and the legend shows all
  three. With no color it's dim as well, which shows where a line or a search covers the hatching.
  My trail through it is a brighter blue, with 256 colors or more. Rock is never shaded.
- On the revealed map, in color, a true line, an echo and a stray differ on every ground, and each
  looks different once it's chosen. With 16 colors, only an echo gets brighter, and so the chosen
  line is underlined all along.
- The revealed map stays on the beacon, whichever bearing is chosen.
- Lines can't be erased. Their tags on the map show the last two digits of their numbers.
- The log opens only once there's a bearing, with the newest chosen, and the choice wraps round.
  While it's open, I can't walk, turn, plot or search, but help and leaving work.
- The chosen bearing's line runs on a violet band, and a map that doesn't fit scrolls to its tile.
  The antenna is left off the map while the log is open.
- Rock stays gray under any line, or with no color, in reverse video. The chosen line, in the log or
  afterward, is underlined over rock, and with no color, all along. A gray line is paler over rock.
  Once the light starts to fade, my trail doesn't show under a line or the antenna.
- A cliff shows its peaks at any time of day, unless a line or a mark covers them.
- With 16 colors, the map doesn't darken at dusk, and my trail doesn't show. During a hunt, each
  ground keeps the legend's background, except under the log's band or a mark. No ground ever has
  the cliffs' background, so the tag of a gray line is a paler gray.
- The chosen entry, its ground and why its call doesn't count all show down to 9 rows. Under 19, its
  dial may be cut off.
- "Find now" is under the meter, or under the dial in the log, and shows with 20 rows or more. With
  19, it shows only in a log of one bearing. The log lists one entry fewer to make room for it, but
  never fewer than two.
- The figure leaves the calls out. While at least one call counts, its row reads "Find 945 ± calls",
  wherever it shows, and whatever the calls are.
- With no color, a line that's called true is bold and thicker, within the same cells, and an echo
  is dim, except over rock. Both show even where the antenna lies on the line.
- A line that's called an echo goes under the other lines, even while it's chosen. Where bearings
  share a tile, the tag is the chosen one's, or else the newest that isn't called an echo, if any.
  On the revealed map, it's the chosen one's, or else the newest.
- The chosen echo's cliff is marked »« in amber, and the other echoing cliffs )) in red. While a
  true bearing or a stray is chosen, none is amber.
- A call that's both pinned and a repeat is put down to the meter. A repeat names the first call
  that it repeats.
- After any hunt, the list shows each call as right, wrong or not counted, and how many of those
  that count were right. A win shows its parts: the find, the daylight and the calls. If the window
  is too short for the chosen entry as well, the legend is left out and the parts share a row.
- The help flows to the window's width, up to 80 columns, and shows whole at 80 by 24. Where it
  doesn't fit, Up, Down, `k` and `j` scroll it by a row, and Page Up and Page Down by a page. Down
  to 40 by 9, its last row always says how to go on, and how to scroll if any is out of sight.
- Nothing is saved.
- Seeds run from 0 to 999999, and `n` takes the next one.
