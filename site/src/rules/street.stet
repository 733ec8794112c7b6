// The ground that the tub walks on. Distances are in meters, from where its first foot stands.

pub const curb_height = 0.07
const curb_width = 0.1

// Past the finish line the pavement runs on a little, and then a slipway drops into the harbor.
pub const quay_length = 0.6
const slipway_slope = 0.7
const tide_depth = 0.75

pub data Stretch { from: F64, to: F64 }

pub fn Stretch.has(self, x: F64) -> Bool { @from <= x < @to }

pub fn Stretch.middle(self) -> F64 { (@from + @to) / 2.0 }

pub type Hazard = curb | drain

// A crossing is a side road, which lies a curb's height below the pavement.
pub data Street {
  slope: F64,
  length: F64,
  crossings: List<Stretch> = [],
  drains: List<Stretch> = [],
}

// The curbstones on both sides of each crossing.
pub fn Street.curbs(self) -> List<Stretch> {
  @crossings.flat_map(road => [curb_at(road.from), curb_at(road.to)])
}

fn curb_at(x: F64) -> Stretch {
  Stretch { from: x - curb_width / 2.0, to: x + curb_width / 2.0 }
}

// What a foot would catch on if it landed here.
pub fn Street.hazard_at(self, x: F64) -> Hazard? {
  spec is_in_drain = any drain in @drains { drain.from <= x < drain.to }

  // A curbstone reaches 5 cm each way from the edge of its crossing.
  spec is_on_curb = any road in @crossings {
    road.from - 0.05 <= x < road.from + 0.05 or road.to - 0.05 <= x < road.to + 0.05
  }

  claim (result == some(:drain)) == is_in_drain
  claim (result is none) == (not is_in_drain and not is_on_curb)

  if @drains.any(drain => drain.has(x)) { return :drain }
  if @curbs().any(curb => curb.has(x)) { return :curb }
  none
}

pub fn Street.is_road(self, x: F64) -> Bool { @crossings.any(road => road.has(x)) }

pub fn Street.height_at(self, x: F64) -> F64 {
  // The ground has no holes for a boot to miss: it's a plain slope, but for 7 cm at each crossing.
  spec is_in_road = any road in @crossings { road.from <= x < road.to }
  claim identical(
    result,
    -@slope * x - (if is_in_road { 0.07 } else { 0.0 }) - max(x - @length - 0.6, 0.0) * 0.7,
  )

  dip = if @is_road(x) { curb_height } else { 0.0 }
  slipway = max(x - @length - quay_length, 0.0) * slipway_slope
  -@slope * x - dip - slipway
}

pub fn Street.sea_level(self) -> F64 { @height_at(@length) - tide_depth }

// How steeply the ground falls here, leaving aside the curbs.
pub fn Street.slope_at(self, x: F64) -> F64 {
  if x > @length + quay_length { @slope + slipway_slope } else { @slope }
}

// Where the slipway goes under the water.
pub fn Street.shore(self) -> F64 {
  @length + quay_length + (tide_depth - @slope * quay_length) / (@slope + slipway_slope)
}
