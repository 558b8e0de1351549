// The vessels that can be met.
import ./compass { Direction }

// What the collision rules take a vessel to be.
pub table Kind      | title: Str {
  power             | "power-driven"
  sailing           | "sailing"
  fishing           | "fishing"
  not_under_command | "not under command"
}

// Each class carries its own set of lights. All are at least 12 m long, and only a ship is 50 m.
pub table Class | kind: Kind         | title: Str {
  motor_boat    | :power             | "Power, under 50 m"
  ship          | :power             | "Power, two mastheads"
  yacht         | :sailing           | "Sailing"
  schooner      | :sailing           | "Sailing, red over green"
  trawler       | :fishing           | "Trawling"
  longliner     | :fishing           | "Fishing, not trawling"
  disabled      | :not_under_command | "Not under command"
}

// A vessel that's under way. There's no current or leeway, so she moves the way that she's heading.
pub data Vessel { class: Class, heading: Direction, knots: u8 }

pub fn Vessel.kind(self) -> Kind { @class.kind }

pub fn Vessel.is_making_way(self) -> Bool { @knots > 0 }
