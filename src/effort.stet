// How many seconds of daylight each thing takes.
import ./forest { Cover }

pub const listening = 10
pub const plotting = 60
pub const searching = 8 * 60

// For a step onto a tile with this cover.
pub table walking(cover: Cover) -> Int {
  :clearing => 30
  :trees    => 60
  :thicket  => 150
}
