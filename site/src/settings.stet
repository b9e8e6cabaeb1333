// How the sheet looks and how fast it grows. None of this changes what grows.
import ./inks { Ink }
import ./look { Look, Stacking }
import ./shelf

// Percent of the usual speed.
pub type Speed = Int where 25 <= it <= 300

pub var look = shelf.last_kept?.look else Look {}
pub var speed: Speed = 100

pub fn set_look(chosen: Look) { @look = chosen }
pub fn set_ink(ink: Ink) { @look.ink = ink }
pub fn set_stacking(stacking: Stacking) { @look.stacking = stacking }
pub fn show_walls(is_shown: Bool) { @look.shows_walls = is_shown }
pub fn set_speed(percent: Speed) { @speed = percent }
