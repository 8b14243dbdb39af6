// What the player writes down during a hunt. It knows nothing of the beacon.
import ./compass { Degrees }
import ./grid { Tile }
import ./meter { Level }

// What the meter shows now, and what it showed at each heading that was swept from here.
pub data Readings { now: Level, swept: List<(Degrees, Level)> }

// What the player takes a bearing to be: true, which is straight from the beacon, or an echo.
pub type Call = true | echo

// `readings` are those of the moment when it was plotted.
pub data Bearing { from: Tile, heading: Degrees, readings: Readings, call: Call? = none }

// The part of a bearing that goes on the map.
pub data Line { from: Tile, heading: Degrees, call: Call? }

pub fn Bearing.line(self) -> Line { Line { from: @from, heading: @heading, call: @call } }

// A bearing that's this close to another, across, down and in heading, says the same thing again.
pub const repeat_tiles = 3
pub const repeat_degrees = 20

// Whether a bearing's call counts, or why not. A repeat has the index of the bearing that it
// repeats.
pub type Standing = uncalled | counts | pinned | repeats(Size)

// One for each bearing, in order.
pub fn standings(bearings: [Bearing]) -> List<Standing> {
  claim result.size == bearings.size
  claim every index, standing in result { is_due(standing, bearings, result[..index]) }

  // The same line can't be scored twice.
  claim every later in 0..result.size {
    every earlier in 0..later {
      if result[earlier] is :counts and result[later] is :counts {
        not are_alike(bearings[earlier], bearings[later])
      }
    }
  }

  var found = List<Standing>()
  for bearing in bearings { found.push(standing_after(found, bearings, bearing)) }
  found
}

fn standing_after(earlier: [Standing], bearings: [Bearing], bearing: Bearing) -> Standing {
  if bearing.call is none { return :uncalled }
  if bearing.readings.now == meter.full_scale { return :pinned }
  for index, standing in earlier {
    if standing is :counts and bearing.is_close_to(bearings[index]) { return :repeats(index) }
  }

  :counts
}

fn Bearing.is_close_to(self, other: Bearing) -> Bool {
  @from.is_within(repeat_tiles, other.from)
    and compass.angle_between(@heading, other.heading) <= repeat_degrees
}

// Whether this is the standing of the bearing that comes after those with the `earlier` standings.
spec fn is_due(standing: Standing, bearings: [Bearing], earlier: [Standing]) -> Bool {
  bearing = bearings[earlier.size]
  (is_called, was_pinned) = (bearing.call is not none, bearing.readings.now == 100)
  match standing {
    :uncalled => not is_called
    :pinned => is_called and was_pinned
    :repeats(index) => is_called
      and not was_pinned
      and index < earlier.size
      and earlier[index] is :counts
      and are_alike(bearings[index], bearing)
    :counts => is_called and not was_pinned and every index, other in earlier {
      if other is :counts { not are_alike(bearings[index], bearing) }
    }
  }
}

// The limits are written out again, so that a slip in `is_close_to` is caught.
spec fn are_alike(a: Bearing, b: Bearing) -> Bool {
  apart = (a.heading - b.heading).abs()
  -3 <= a.from.x - b.from.x <= 3
    and -3 <= a.from.y - b.from.y <= 3
    and (apart <= 20 or apart >= 340)
}
