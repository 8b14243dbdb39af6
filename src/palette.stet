// The colors that the map and the panel share.
import ./picture { Rgb }

pub const night = Rgb(12, 14, 30)
pub const casing = Rgb(22, 24, 28)
pub const white = Rgb(255, 255, 255)
pub const text = Rgb(220, 220, 210)
pub const muted = Rgb(135, 140, 145)
pub const faint = Rgb(70, 75, 82)
pub const amber = Rgb(255, 205, 80)
pub const green = Rgb(120, 255, 170)
pub const pink = Rgb(255, 130, 255)
pub const sand = Rgb(215, 185, 130)
pub const red = Rgb(255, 105, 95)
pub const violet = Rgb(75, 45, 185)
pub const sky = Rgb(110, 225, 255)
pub const ash = Rgb(148, 148, 142)
pub const cobalt = Rgb(30, 50, 255)
