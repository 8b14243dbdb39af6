// What the player writes down during a hunt. It knows nothing of the beacon.
import ./compass { Degrees }
import ./grid { Tile }
import ./meter { Level }

// What the meter shows now, and what it showed at each heading that was swept from here.
pub data Readings { now: Level, swept: List<(Degrees, Level)> }

// What the player takes a bearing to be: true, which is straight from the beacon, or an echo.
pub type Call = direct | echo

// `readings` are those of the moment when it was plotted.
pub data Bearing { from: Tile, heading: Degrees, readings: Readings, call: Call? = none }

// The part of a bearing that goes on the map.
pub data Line { from: Tile, heading: Degrees, call: Call? }

pub fn Bearing.line(self) -> Line { Line { from: @from, heading: @heading, call: @call } }
