// Ways through the forest on foot.
import graph
import ./effort
import ./forest { Forest }
import ./grid { Side, Tile }

pub data Walk { end: Tile, seconds: Int }

// Where a walker stands after these steps, or none if one of them is blocked.
pub spec fn end_of(woods: Forest, start: Tile, steps: [Side]) -> Tile? {
  last = steps.last() else return start
  woods.step(try end_of(woods, start, steps[..steps.size - 1]), last)
}

// How long the steps take, if none is blocked.
pub spec fn seconds_of(woods: Forest, start: Tile, steps: [Side]) -> Int {
  claim result >= 0

  if steps.size == 0 { return 0 }
  end = end_of(woods, start, steps) else return 0
  seconds_of(woods, start, steps[..steps.size - 1]) + effort.walking(woods.cover(end))
}

// Where these steps lead and how long they take, or none if one of them is blocked.
pub fn follow(woods: Forest, start: Tile, steps: [Side]) -> Walk? {
  claim (result is none) == (end_of(woods, start, steps) is none)
  claim if result is some(done) {
    end_of(woods, start, steps) == done.end and done.seconds == seconds_of(woods, start, steps)
  }

  var walk = Walk { end: start, seconds: 0 }
  for at, side in steps {
    invariant end_of(woods, start, steps[..at]) == walk.end
    invariant walk.seconds == seconds_of(woods, start, steps[..at])

    next = try woods.step(walk.end, side)
    walk = Walk { end: next, seconds: walk.seconds + effort.walking(woods.cover(next)) }
  }

  walk
}

// If a walk isn't blocked, nor are its first steps, and they take no longer than all of it.
pub proof fn first_steps_can_be_walked(woods: Forest, start: Tile, steps: [Side], count: Int) {
  require 0 <= count <= steps.size
  claim if end_of(woods, start, steps) is not none {
    end_of(woods, start, steps[..count]) is not none
      and seconds_of(woods, start, steps[..count]) <= seconds_of(woods, start, steps)
  }

  if count < steps.size {
    first_steps_can_be_walked(woods, start, steps[..steps.size - 1], count)
  }
}

// The quickest steps from one tile to another, or none if cliffs cut it off.
pub fn quickest(woods: Forest, from: Tile, to: Tile) -> List<Side>? {
  require woods.has(from), woods.has(to)

  var search = graph.Search.new(woods.growth.size)
  search.start([graph.Step { to: woods.number_of(from), cost: 0 }])
  while search.next() is some((at, _)) {
    here = woods.tile_numbered(at)
    if here == to {
      return search.paths.path(at).map(path => path.edges.map(edge => Side.all[edge]))
    }

    for side in Side.all {
      next = woods.step(here, side) else continue
      cost = u32(effort.walking(woods.cover(next)))
      _ = search.relax(graph.Step { to: woods.number_of(next), cost, edge: u32(Int(side)) })
    }
  }

  none
}
