// The choices that decide how a picture is painted.
import json { Json }
import ./inks { Ink }

pub table Stacking | label: Str | hint: Str {
  off              | "Off"      | "Only the line as it is now"
  relief           | "Relief"   | "Earlier outlines sink away behind the line"
  terraces         | "Terraces" | "Earlier outlines pile up, with the first on top"
}

pub Stacking is Json

pub data Look { ink: Ink = :reef, stacking: Stacking = :relief, shows_walls: Bool = true }
pub Look is Json
