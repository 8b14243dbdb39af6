// Keys for the forest that seed 0 deals at 80 by 24, as `Player.play` takes them.

// From the start at (26, 9), under trees and in shadow, to a clearing in sight at (19, 10).
pub const to_the_clearing = "hjhhhhhh"

// From there to a tile that's next to the beacon.
pub const on_to_the_beacon = "jhhhjhhkhhkkkhhhhhhhk"

pub const walk = to_the_clearing + on_to_the_beacon

// Plots an echo at 055° from the start, and then a true line at 285° from the clearing.
pub const echo_then_true = "dddDD_" + to_the_clearing + "aaaaaaaaAA_"
