// The three things that the player chooses. Each is kept as a whole number of tenths, so that a
// saved or shared setup is exactly the one that was tried.
import json { Json }
import ./units { from_tenths }

pub type Angle = Int where 100 <= it <= 270 and it % 5 == 0
pub type Stiffness = Int where 60 <= it <= 220 and it % 5 == 0
pub type Shove = Int where 2 <= it <= 32

pub data Setup { angle: Angle, stiffness: Stiffness, shove: Shove }
pub Setup is Json

// What the dials say on a first visit. It strolls.
pub const opening = Setup { angle: 180, stiffness: 120, shove: 12 }

pub table Dial | label: Str         | unit: Str | least: Int | most: Int | notch: Int {
  angle        | "Leg angle"        | "°"       | 100        | 270       | 5
  stiffness    | "Spring stiffness" | " kN/m"   | 60         | 220       | 5
  shove        | "Shove"            | " m/s"    | 2          | 32        | 1
}

pub fn Setup.radians(self) -> F64 { (F64(@angle) / 10.0).to_radians() }

pub fn Setup.newtons_per_meter(self) -> F64 { F64(@stiffness) * 100.0 }

pub fn Setup.meters_per_second(self) -> F64 { F64(@shove) / 10.0 }

pub fn Setup.tenths(self, dial: Dial) -> Int {
  match dial {
    :angle => @angle
    :stiffness => @stiffness
    :shove => @shove
  }
}

fn Setup.figure(self, dial: Dial) -> Text { from_tenths(@tenths(dial)) }

pub fn Setup.reading(self, dial: Dial) -> Text { "{@figure(dial)}{dial.unit}" }

// All three dials, as in "18.0 / 12.0 / 1.2".
pub fn Setup.figures(self) -> Text { Dial.all.map(dial => @figure(dial)).join(" / ") }

// Turns one dial to the notch that's nearest to `tenths`.
pub fn Setup.turned(self, dial: Dial, tenths: Int) -> Setup {
  claim every other: Dial { other == dial or result.tenths(other) == @tenths(other) }
  claim (result.tenths(dial) - tenths.clamp(dial.least, dial.most)).abs() * 2 <= dial.notch

  notched = (tenths.clamp(dial.least, dial.most) + dial.notch / 2) / dial.notch * dial.notch
  match dial {
    :angle => Setup { ..self, angle: notched }
    :stiffness => Setup { ..self, stiffness: notched }
    :shove => Setup { ..self, shove: notched }
  }
}
