# Notes

## Open questions about the spec
- **What is "open ground"?** Here it's a clearing. It helps in two ways: the signal there is louder
  and sharper than under trees, and clearings lie away from cliffs, so more of them hear the beacon
  directly. A clearing can still be in a cliff's shadow, or echoes would be too easy to avoid.
- **Is a badly aimed line a "false bearing"?** Here it isn't. The player may plot in any direction,
  and a line that points at no signal is revealed as *stray*. No cliff is blamed for it.

## Rules that must always hold
1. **The meter never lies.** All that I hear comes straight from the beacon or by one bounce off a
   real cliff, and none of it passes through rock.
2. **A false bearing always has a cliff to explain it.** The loudest direction points at the beacon
   or at a cliff that echoes it, and afterward the map tells me truly which.
3. **Moving to open ground helps.**
4. **Every forest can be won.** I can walk to the beacon before dark, with time to spare for taking
   bearings on the way.
5. **A plotted line runs from where I stood, the way the antenna pointed,** and stays there.
6. **Walking and listening use up daylight,** which never comes back, and I never walk through rock.
7. **The beacon stays hidden until the hunt is over,** and I win just when I search where it is.
