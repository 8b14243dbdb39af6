// Directions, in whole degrees clockwise from north.
import ./grid { Point }

pub type Degrees = Int where 0 <= it < 360

// The antenna turns in notches of this many degrees.
pub const notch = 5

pub fn turned(heading: Degrees, clockwise: Int) -> Degrees { (heading + clockwise).floor_mod(360) }

// The shorter way around, so from 0 to 180.
pub fn angle_between(a: Degrees, b: Degrees) -> Int {
  claim 0 <= result <= 180
  claim (a + result) % 360 == b or (b + result) % 360 == a

  apart = (a - b).abs()
  min(apart, 360 - apart)
}

pub fn direction(from: Point, to: Point) -> Degrees {
  angle = F64(to.x - from.x).atan2(F64(from.y - to.y)).to_degrees().round()
  turned(0, angle.to_int(-180, 180) else panic("atan2 returns at most half a turn"))
}

// How far east and south one unit of travel along `heading` goes.
pub fn unit_step(heading: Degrees) -> (F64, F64) {
  angle = F64(heading).to_radians()
  (angle.sin(), -angle.cos())
}

// Three digits, as navigators write it.
pub fn label(heading: Degrees) -> Text { "{heading.zero_pad(3)}°" }
