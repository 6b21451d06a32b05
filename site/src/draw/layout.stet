// Where things are in the picture of the world.
import ../rules/city { Ward }
import ../rules/drill { ice_meters }
import ../rules/forecast { District }
import ./paint { Frame, Point, mix }

// The last three are the levels of the top of the ice, its underside and the bottom of the sea.
pub data Layout { width: F64, height: F64, surface: F64, roof: F64, seabed: F64 }

pub fn Layout.of(frame: Frame) -> Layout {
  Layout {
    width: frame.width,
    height: frame.height,
    surface: 0.14 * frame.height,
    roof: 0.46 * frame.height,
    seabed: frame.height - 150.0,
  }
}

pub fn Layout.middle_of(self, district: District) -> F64 {
  @width * (F64(Int(district)) + 0.5) / 3.0
}

pub fn Layout.level_of(self, meters: F64) -> F64 { mix(@surface, @roof, meters / F64(ice_meters)) }

// Even wards are in the back row, and odd ones are in front.
pub fn Layout.plot_of(self, ward: Ward) -> Point {
  Point {
    x: @width * (F64(ward) + 1.0) / 13.1,
    y: @seabed + if ward % 2 == 0 { 34.0 } else { 112.0 },
  }
}

pub fn Layout.roof_above(self, district: District) -> Point {
  Point { x: @middle_of(district), y: @roof + 6.0 }
}
