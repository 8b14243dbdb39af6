// The signal model. A reading depends only on the forest, the beacon, where the listener stands and
// the antenna's heading, so nothing here is random.
//
// The signal travels in straight lines, which rock stops. Every bare face of rock that it reaches
// scatters a weaker echo, once. The meter shows whichever arrival is loudest through the antenna.
import ./compass { Degrees }
import ./forest { Cover, Forest }
import ./grid { Point, Side, Tile }

pub data Face { rock: Tile, side: Side }

// These are the player's words. A true signal comes straight from the beacon.
pub type Source = true | echo(Face)

pub data Arrival { source: Source, direction: Degrees, strength: Strength }

// On the meter's scale. Even the weakest signal moves the needle.
pub type Strength = Int where 10 <= it <= 100

const bounce_loss = 12

// How much of the signal the leaves over the listener absorb.
table leaf_loss(cover: Cover) -> Int {
  :clearing => 0
  :trees    => 6
  :thicket  => 12
}

pub fn Face.middle(self) -> Point { @rock.middle_of(@side) }

fn Face.looks_toward(self, tile: Tile) -> Bool {
  (tile.x - @rock.x) * @side.dx + (tile.y - @rock.y) * @side.dy > 0
}

// The signal fades from 100 toward 34. Distance is measured against the size of the forest, so that
// the meter is as useful in a large one as in a small one.
fn strength_after(woods: Forest, tenths_of_tiles: Int) -> Int {
  require tenths_of_tiles >= 0
  claim 34 <= result <= 100

  half_way = 4 * (woods.width + woods.height)
  34 + 66 * half_way / (half_way + tenths_of_tiles)
}

// Whether the signal really can reach the listener from this source, from this direction, and this
// strongly.
pub spec fn is_real(arrival: Arrival, woods: Forest, beacon: Tile, listener: Tile) -> Bool {
  has_a_path(arrival, woods, beacon, listener)
    and woods.has(listener)
    and arrival.strength
      == strength_in_the_open(arrival.source, woods, beacon, listener)
        - leaf_loss(woods.cover(listener))
}

spec fn has_a_path(arrival: Arrival, woods: Forest, beacon: Tile, listener: Tile) -> Bool {
  match arrival.source {
    :true => woods.is_clear(beacon.center(), listener.center())
      and arrival.direction == compass.direction(listener.center(), beacon.center())
    :echo(face) => woods.rocks.has(face.rock)
      and woods.is_clear(beacon.center(), face.middle())
      and woods.is_clear(face.middle(), listener.center())
      and arrival.direction == compass.direction(listener.center(), face.middle())
  }
}

spec fn strength_in_the_open(source: Source, woods: Forest, beacon: Tile, listener: Tile) -> Int {
  (from, to) = (beacon.center(), listener.center())
  match source {
    :true => strength_after(woods, grid.distance(from, to))
    :echo(face) => strength_after(
      woods,
      grid.distance(from, face.middle()) + grid.distance(face.middle(), to),
    ) - bounce_loss
  }
}

// Whether this is a face of a rock on the map, with no rock between it and either end.
pub spec fn can_echo(face: Face, woods: Forest, beacon: Tile, listener: Tile) -> Bool {
  woods.rocks.has(face.rock)
    and woods.has(face.rock)
    and woods.has(beacon)
    and woods.is_clear(beacon.center(), face.middle())
    and woods.is_clear(face.middle(), listener.center())
}

pub spec fn has_echo_from(heard: [Arrival], face: Face) -> Bool {
  any arrival in heard { arrival.source == :echo(face) }
}

// Every way that the signal reaches the listener, the direct one first.
pub fn arrivals(woods: Forest, beacon: Tile, listener: Tile) -> List<Arrival> {
  require woods.has(listener)
  claim every arrival in result { is_real(arrival, woods, beacon, listener) }
  claim if woods.is_clear(beacon.center(), listener.center()) {
    result.size > 0 and result[0].source is :true
  }

  // No echo is left out, so a shadow is silent only if no cliff can send the signal into it.
  claim every face: Face {
    if can_echo(face, woods, beacon, listener) { has_echo_from(result, face) }
  }

  var found = List<Arrival>()
  if direct(woods, beacon, listener) is some(arrival) { found.push(arrival) }
  for rock in woods.rocks {
    invariant every arrival in found { is_real(arrival, woods, beacon, listener) }
    invariant every face: Face {
      if can_echo(face, woods, beacon, listener) and not _rest.has(face.rock) {
        has_echo_from(found, face)
      }
    }

    for at, side in Side.all {
      invariant every face: Face {
        if can_echo(face, woods, beacon, listener) and face.rock == rock and Int(face.side) < at {
          has_echo_from(found, face)
        }
      }

      if echo(woods, beacon, Face { rock, side }, listener) is some(arrival) { found.push(arrival) }
    }
  }

  found
}

fn direct(woods: Forest, beacon: Tile, listener: Tile) -> Arrival? {
  require woods.has(listener)
  claim (result is not none) == woods.is_clear(beacon.center(), listener.center())
  claim if result is some(arrival) {
    arrival.source is :true and is_real(arrival, woods, beacon, listener)
  }

  (from, to) = (beacon.center(), listener.center())
  if not woods.is_clear(from, to) { return none }
  Arrival {
    source: :true,
    direction: compass.direction(to, from),
    strength: strength_after(woods, grid.distance(from, to)) - leaf_loss(woods.cover(listener)),
  }
}

fn echo(woods: Forest, beacon: Tile, face: Face, listener: Tile) -> Arrival? {
  require woods.has(listener)
  claim if can_echo(face, woods, beacon, listener) { result is not none }
  claim if result is some(arrival) and woods.rocks.has(face.rock) {
    arrival.source == :echo(face) and is_real(arrival, woods, beacon, listener)
  }

  // The two quick tests below rule out only faces that the beacon can't see,
  proof a_face_in_sight_is_bare(face, beacon)

  // or that the listener can't.
  proof a_face_in_sight_is_bare(face, listener)

  // These are quick, and rule out most faces.
  if not face.looks_toward(beacon) or not face.looks_toward(listener) { return none }
  if woods.step(face.rock, face.side) is none { return none }

  (from, bounce, to) = (beacon.center(), face.middle(), listener.center())
  if not woods.is_clear(from, bounce) or not woods.is_clear(bounce, to) { return none }
  traveled = grid.distance(from, bounce) + grid.distance(bounce, to)
  Arrival {
    source: :echo(face),
    direction: compass.direction(to, bounce),
    strength: strength_after(woods, traveled) - bounce_loss - leaf_loss(woods.cover(listener)),
  }
}

// A line to the middle of a face meets the rock itself unless the face looks toward its other end,
// and then it meets the tile in front of the face. So `echo` loses nothing by its quick tests.
proof fn a_face_in_sight_is_bare(face: Face, end: Tile) {
  claim if not face.looks_toward(end) {
    face.rock.is_between(end.center(), face.middle())
      and face.rock.is_between(face.middle(), end.center())
  }

  claim if face.looks_toward(end) and face.rock.neighbor(face.side) is some(front) {
    front.is_between(end.center(), face.middle())
  }
}

// An echo has gone further, and has bounced. 3 is more than the antenna loses between its notches.
pub proof fn echoes_are_weaker(
  straight: Arrival,
  bounced: Arrival,
  woods: Forest,
  beacon: Tile,
  listener: Tile,
) {
  require is_real(straight, woods, beacon, listener), straight.source is :true
  require is_real(bounced, woods, beacon, listener), bounced.source is :echo(_)
  claim bounced.strength + 3 <= straight.strength

  if bounced.source is :echo(face) {
    (from, bounce, to) = (beacon.center(), face.middle(), listener.center())
    grid.no_detour_is_shorter(from, bounce, to)
    further_is_weaker(
      woods,
      grid.distance(from, to),
      grid.distance(from, bounce) + grid.distance(bounce, to),
    )
  }
}

// Rounding can take a tenth of a tile off a detour, which counts most in the smallest forest.
proof fn further_is_weaker(woods: Forest, near: Int, far: Int) {
  require 0 <= near <= far + 1, 0 <= far <= 10_000
  claim strength_after(woods, far) <= strength_after(woods, near) + 9
}

// Whatever is heard under leaves would be heard more strongly if that tile were a clearing.
pub proof fn leaves_weaken(
  weak: Arrival,
  clear: [Arrival],
  open: Forest,
  leafy: Forest,
  beacon: Tile,
  listener: Tile,
) {
  require open.width == leafy.width, open.height == leafy.height, open.rocks == leafy.rocks
  require open.has(beacon), open.has(listener), open.has_every_rock()
  require open.cover(listener) is :clearing, leafy.cover(listener) is not :clearing
  require is_real(weak, leafy, beacon, listener), clear == arrivals(open, beacon, listener)
  claim any strong in clear {
    strong.source == weak.source and strong.strength >= weak.strength + 6
  }

  if weak.source is :echo(face) {
    prove can_echo(face, open, beacon, listener)
    prove has_echo_from(clear, face)
  }
}
