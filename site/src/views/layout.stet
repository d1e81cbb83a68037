// Where things go in the drawing of the engine, in its own units.

pub const plate_height = 38.0

const left_margin = 14.0
const right_margin = 62.0
const clearance = 16.0

// The highest difference is on the left, so that sums flow toward the paper.
pub data Layout { columns: Int, wheels: Int }

pub fn Layout.column_pitch(self) -> F64 { (580.0 / F64(@columns)).clamp(92.0, 160.0) }
pub fn Layout.wheel_pitch(self) -> F64 { (350.0 / F64(@wheels)).clamp(22.0, 58.0) }

pub fn Layout.radius(self) -> F64 { @column_pitch() * 0.31 }
pub fn Layout.gap(self) -> F64 { @column_pitch() - 2.0 * @radius() }
pub fn Layout.rim_height(self) -> F64 { @wheel_pitch() * 0.7 }
pub fn Layout.teeth_height(self) -> F64 { @wheel_pitch() * 0.15 }
pub fn Layout.figure_size(self) -> F64 { min(@rim_height() * 0.9, @radius() * 0.58) }

pub fn Layout.width(self) -> F64 { left_margin + F64(@columns) * @column_pitch() + right_margin }
pub fn Layout.height(self) -> F64 { @floor() + plate_height }

// The top of the lower plate.
pub fn Layout.floor(self) -> F64 {
  plate_height + 2.0 * clearance + F64(@wheels) * @wheel_pitch()
}

pub fn Layout.x(self, order: Int) -> F64 {
  left_margin + (F64(@columns - order) - 0.5) * @column_pitch()
}

// The middle of a wheel's rim. The carry arm moves between wheels, so `level` may have a fraction.
pub fn Layout.y(self, level: F64) -> F64 { @floor() - clearance - (level + 0.58) * @wheel_pitch() }
