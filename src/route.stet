// Ways through the forest on foot.
import graph
import ./effort
import ./forest { Forest }
import ./grid { Side, Tile }

pub data Walk { end: Tile, seconds: Int }

// Where these steps lead and how long they take, or none if one of them is blocked.
pub fn follow(woods: Forest, start: Tile, steps: [Side]) -> Walk? {
  var walk = Walk { end: start, seconds: 0 }
  for side in steps {
    next = try woods.step(walk.end, side)
    walk = Walk { end: next, seconds: walk.seconds + effort.walking(woods.cover(next)) }
  }

  walk
}

// The quickest steps from one tile to another, or none if cliffs cut it off.
pub fn quickest(woods: Forest, from: Tile, to: Tile) -> List<Side>? {
  require woods.has(from), woods.has(to)

  var search = graph.Search.new(woods.growth.size)
  search.start([graph.Step { to: woods.number_of(from), cost: 0 }])
  while search.next() is some((at, _)) {
    here = woods.tile_numbered(at)
    if here == to {
      return search.paths.path(at).map(path => path.edges.map(edge => Side.all[edge]))
    }

    for side in Side.all {
      next = woods.step(here, side) else continue
      cost = u32(effort.walking(woods.cover(next)))
      _ = search.relax(graph.Step { to: woods.number_of(next), cost, edge: u32(Int(side)) })
    }
  }

  none
}
