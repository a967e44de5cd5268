// What the venue allows. Lengths are in whole meters.
import json { Json }
import ./floor { meter }
import ./hall { Exit }

pub type Distance = Int where 1 <= it <= 999, "Enter 1 to 999 meters."
pub type AisleWidth = Int where 1 <= it <= 20, "Enter 1 to 20 meters."
pub type Clearance = Int where 0 <= it <= 20, "Enter 0 to 20 meters."
pub type DoorLoad = Int where 1 <= it <= 9999, "Enter 1 to 9,999 people."

// The defaults are only examples, and come from no building code.
pub data Limits is Json {
  walk: Distance = 45,
  dead_end: Distance = 6,
  people_per_door: DoorLoad = 160,
  narrowest_aisle: AisleWidth = 3,
  // An opening that's wider than this is open floor, and not the mouth of a dead end.
  widest_mouth: AisleWidth = 6,
  // How deep each exit's approach is. Plans that were saved before there was such a limit get 0.
  clear_at_exits: Clearance = 0,
}

pub fn Limits.capacity(self, exit: Exit) -> Int { exit.doors * @people_per_door }

pub fn Limits.walk_in_centimeters(self) -> Int { @walk * meter }

pub fn Limits.is_long_walk(self, centimeters: Int) -> Bool { centimeters > @walk_in_centimeters() }

pub fn Limits.is_long_dead_end(self, centimeters: Int) -> Bool { centimeters > @dead_end * meter }
