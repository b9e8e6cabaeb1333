// How the sheet looks and how fast it grows. None of this changes what grows.
import ./inks { Ink }

// Percent of the usual speed.
pub type Speed = Int where 25 <= it <= 300

pub var ink = Ink.reef
pub var shows_walls = true
pub var speed: Speed = 100

pub fn set_ink(chosen: Ink) { @ink = chosen }
pub fn show_walls(is_shown: Bool) { @shows_walls = is_shown }
pub fn set_speed(percent: Speed) { @speed = percent }
