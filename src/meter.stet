// The antenna and its meter: what a listener at one spot reads at each heading.
import ./compass { Degrees, angle_between }
import ./forest { Cover, Forest }
import ./grid { Tile }
import ./radio { Arrival, Source }

pub type Level = Int where 0 <= it <= full_scale

pub const full_scale = 100

// This close, in tenths of a tile, the direct signal pins the meter. So the beacon can't be found
// by following the needle, and the player needs crossed bearings to know where to search.
const pinned_range = 40

// A line that's further than this from the signal, in degrees, isn't a bearing on it.
pub const aim_tolerance = 20

// Leaves scatter the signal, so it reads the same for this many degrees to each side.
pub table blur(cover: Cover) -> Int {
  :clearing => 0
  :trees    => 8
  :thicket  => 15
}

// All that can be heard at one spot.
pub data Reception { arrivals: List<Arrival>, cover: Cover, is_pinned: Bool }

pub fn reception_at(woods: Forest, beacon: Tile, listener: Tile) -> Reception {
  require woods.has(listener)
  claim result.arrivals == radio.arrivals(woods, beacon, listener)
  claim result.cover == woods.cover(listener)
  claim result.is_pinned == is_pinned(woods, beacon, listener)

  Reception {
    arrivals: radio.arrivals(woods, beacon, listener),
    cover: woods.cover(listener),
    is_pinned: is_pinned(woods, beacon, listener),
  }
}

pub fn is_pinned(woods: Forest, beacon: Tile, listener: Tile) -> Bool {
  // The other claims leave out a pinned meter, so this says just when that is: within four tiles.
  spec east = listener.x - beacon.x
  spec south = listener.y - beacon.y
  claim result
    == (east * east + south * south <= 4 * 4 and woods.is_clear(beacon.center(), listener.center()))

  (from, to) = (beacon.center(), listener.center())
  grid.distance(from, to) <= pinned_range and woods.is_clear(from, to)
}

// An arrival loses a point for each degree off the antenna's nose, but a trace always leaks in.
fn through_antenna(arrival: Arrival, cover: Cover, heading: Degrees) -> Level {
  off_nose = max(angle_between(heading, arrival.direction) - blur(cover), 0)
  max(arrival.strength - off_nose, arrival.strength / 8)
}

// Where the beacon pins the meter, it drowns out every echo, whichever way the antenna points.
fn Reception.loudness(self, arrival: Arrival, heading: Degrees) -> Level {
  if @is_pinned and arrival.source is :true { return full_scale }
  through_antenna(arrival, @cover, heading)
}

// Of those that are equally loud, it's the one that the antenna points nearest to.
fn Reception.loudest(self, heading: Degrees) -> Arrival? {
  claim (result is none) == @arrivals.is_empty()
  claim if result is some(arrival) { @arrivals.has(arrival) and @none_is_louder(arrival, heading) }

  @arrivals.max_by(
    arrival => (@loudness(arrival, heading), -angle_between(heading, arrival.direction))
  )
}

pub fn Reception.level(self, heading: Degrees) -> Level {
  // The needle moves just when a signal arrives.
  claim if not @is_pinned { (result == 0) == @arrivals.is_empty() }
  claim if @is_pinned { result == 100 }

  if @is_pinned { return full_scale }
  arrival = @loudest(heading) else return 0
  through_antenna(arrival, @cover, heading)
}

// What a bearing at this heading is a bearing on. It's none for a stray, where there's no signal or
// the loudest at this heading comes from too far off the line, even if a quieter one lies along it.
pub fn Reception.source_along(self, heading: Degrees) -> Source? {
  claim if result is some(source) {
    any arrival in @arrivals {
      arrival.source == source
        and angle_between(heading, arrival.direction) <= aim_tolerance
        and @none_is_louder(arrival, heading)
    }
  }

  claim if result is none and not @arrivals.is_empty() {
    any arrival in @arrivals {
      angle_between(heading, arrival.direction) > 20 and @none_is_louder(arrival, heading)
    }
  }

  // A line that's aimed at a signal isn't put down to another that's no louder and further off.
  claim every aimed_at in @arrivals {
    off_line = angle_between(heading, aimed_at.direction)
    if off_line <= 20 and @none_is_louder(aimed_at, heading) {
      any named in @arrivals {
        result == named.source and angle_between(heading, named.direction) <= off_line
      }
    }
  }

  arrival = try @loudest(heading)
  if angle_between(heading, arrival.direction) <= aim_tolerance { arrival.source } else { none }
}

spec fn Reception.none_is_louder(self, arrival: Arrival, heading: Degrees) -> Bool {
  every other in @arrivals { @loudness(other, heading) <= @loudness(arrival, heading) }
}

// A player who finds the loudest heading is pointing at the beacon or at a cliff that echoes it.
pub proof fn loudest_heading_has_a_source(heard: Reception, heading: Degrees) {
  require not heard.is_pinned, not heard.arrivals.is_empty()
  require is_loudest(heard, heading)
  claim heard.source_along(heading) is not none

  // Otherwise the notch that's nearest to that signal would be louder still.
  if heard.loudest(heading) is some(arrival) { nearest_notch_hears(heard, arrival) }
}

// With the beacon in sight, the loudest heading is a bearing on it. So if that heading is false, a
// cliff is in the way.
pub proof fn beacon_in_sight_is_loudest(
  woods: Forest,
  beacon: Tile,
  listener: Tile,
  heading: Degrees,
) {
  require woods.has(listener), woods.is_clear(beacon.center(), listener.center())

  spec heard = reception_at(woods, beacon, listener)
  spec toward_beacon = compass.direction(listener.center(), beacon.center())

  require not heard.is_pinned, is_loudest(heard, heading)

  claim heard.source_along(heading) == :true
  claim angle_between(heading, toward_beacon) <= blur(woods.cover(listener)) + 2

  straight = heard.arrivals[0]
  nearest_notch_hears(heard, straight)
  if heard.loudest(heading) is some(arrival) and arrival.source is :echo(_) {
    radio.echoes_are_weaker(straight, arrival, woods, beacon, listener)
  }
}

// Two forests have the same cliffs, and the listener's tile is a clearing in just one. There, some
// notch of the antenna reads more than any heading does in the other.
pub proof fn clearings_are_louder(
  open: Forest,
  leafy: Forest,
  clear: Reception,
  muffled: Reception,
  beacon: Tile,
  listener: Tile,
  heading: Degrees,
) {
  require open.width == leafy.width, open.height == leafy.height, open.rocks == leafy.rocks
  require open.has(beacon), open.has(listener), open.has_every_rock()
  require open.cover(listener) is :clearing, leafy.cover(listener) is not :clearing

  require clear == reception_at(open, beacon, listener)
  require muffled == reception_at(leafy, beacon, listener)

  require not muffled.is_pinned, not muffled.arrivals.is_empty()

  claim any notches in 0..72 {
    clear.level(notches * compass.notch) > muffled.level(heading)
  }

  if muffled.loudest(heading) is some(weak) {
    radio.leaves_weaken(weak, clear.arrivals, open, leafy, beacon, listener)
    prove every strong in clear.arrivals {
      any notches in 0..72 { clear.level(notches * compass.notch) >= strong.strength - 2 }
    } by {
      nearest_notch_hears(clear, strong)
    }
  }
}

// With the beacon in sight, the loudest heading in a clearing is within 2° of it. Under leaves,
// every heading within 8° of it is as loud as any.
pub proof fn clearings_are_sharper(woods: Forest, beacon: Tile, listener: Tile, heading: Degrees) {
  require woods.has(listener), woods.is_clear(beacon.center(), listener.center())

  spec heard = reception_at(woods, beacon, listener)
  spec error = angle_between(heading, compass.direction(listener.center(), beacon.center()))

  require not heard.is_pinned

  claim if woods.cover(listener) is :clearing and is_loudest(heard, heading) { error <= 2 }
  claim if woods.cover(listener) is not :clearing and error <= 8 { is_loudest(heard, heading) }

  if is_loudest(heard, heading) { beacon_in_sight_is_loudest(woods, beacon, listener, heading) }
  straight = heard.arrivals[0]
  prove every other in heard.arrivals { other.strength <= straight.strength } by {
    if other.source is :echo(_) {
      radio.echoes_are_weaker(straight, other, woods, beacon, listener)
    }
  }
}

// Whether no notch of the antenna reads more than this heading does.
spec fn is_loudest(heard: Reception, heading: Degrees) -> Bool {
  every notches in 0..72 { heard.level(notches * compass.notch) <= heard.level(heading) }
}

// Some notch is within 2° of any signal, and so reads nearly all of its strength.
proof fn nearest_notch_hears(heard: Reception, arrival: Arrival) {
  require heard.arrivals.has(arrival)
  claim any notches in 0..72 { heard.level(notches * compass.notch) >= arrival.strength - 2 }

  nearest = (arrival.direction + 2) / 5 % 72
  prove angle_between(nearest * compass.notch, arrival.direction) <= 2
}
