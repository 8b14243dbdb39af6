# Notes

## Open questions about the spec
- **What is "open ground"?** Here it's a clearing. It helps in two ways: the signal there is louder
  and sharper than under leaves, and in each forest a greater share of the clearing tiles hear the
  beacon directly than of the tree tiles, or of the thicket tiles. A clearing can still be in a
  cliff's shadow, or echoes would be too easy to avoid.
- **Should the clearings' lead have a minimum?** Here it has none. At 80 by 24 it's typically 15
  percentage points, but under 5 in one forest in seven. From a shaded start under leaves, the
  nearest clearing tile is shaded too about two times in three. A minimum would change the forests
  that some seeds deal.
- **Is a badly aimed line a "false bearing"?** Here it isn't. The player may plot in any direction,
  and a line that points at no signal is revealed as *stray*. No cliff is blamed for it.
- **Should a line that misses the beacon by up to 20° be called true?** Here it is. In a thicket,
  even the loudest heading can be 15° off with no cliff to explain it, which is 5 tiles at a range
  of 20. The debrief could give such a line a verdict of its own, such as *blurred*.
- **Should the revealed map scroll to the chosen bearing?** Here it stays on the beacon, so in a
  window that's smaller than the forest, a line or its marked cliff can be out of view. It could
  follow the choice, or have keys to pan it.

## Rules that must always hold
1. **The meter never lies.** All that I hear comes straight from the beacon or by one bounce off a
   real cliff, and none of it passes through rock.
2. **A false bearing always has a cliff to explain it.** The loudest direction points at the beacon
   or at a cliff that echoes it, and afterward the map tells me truly which.
3. **Moving to open ground helps.** A clearing gives a louder and sharper peak than leaves would on
   the same spot, and in every forest, clearings are less often in shadow than trees or thickets.
4. **Every forest can be won.** I can walk to the beacon before dark, with time to spare for taking
   bearings on the way.
5. **A plotted line runs from where I stood, the way the antenna pointed,** and stays there.
6. **Walking and listening use up daylight,** which never comes back, and I never walk through rock.
7. **The beacon stays hidden until the hunt is over,** and I win just when I search where it is.

## Other rules that a player would notice
- A forest is from 24 by 16 to 200 by 100 tiles, and a tile is two columns wide. If the window is
  too small for it, the map scrolls. Resizing doesn't change a hunt that has begun.
- With fewer than 19 rows, the meter moves above the dial, which may be cut off. All of the meter
  shows down to 9 rows.
- Daylight is 40 minutes, plus a minute for each tile of the forest's width and height, rounded down
  to 5 minutes. It gives no clue to where the beacon is.
- An action that's begun in daylight is finished, so the last search can still win.
- Walking into a cliff or the edge of the map takes no time.
- The meter stays live during a walk, and the dial is cleared at each step. A spoke's length is in
  proportion to its reading, so only a pinned meter's spokes reach the rim.
- The beacon is a good way from the start, where there's always some signal. It's in sight of the
  middles of at least two thirds of the clearings.
- A bearing is judged by the signal that was loudest at its heading, and in a tie, by the one that's
  nearest to the line. It's a stray if that came from more than 20° away, or if there was none.
  Where the meter is pinned, that signal is always the beacon's, and any line from the beacon's own
  tile is true.
- Lines can't be erased. Their tags on the map show the last two digits of their numbers.
- A hunt that's lost or given up scores 0. Nothing is saved.
- Seeds run from 0 to 999999, and `n` takes the next one.
