type AngleNotch = Int where 20 <= it <= 54
type StiffnessNotch = Int where 12 <= it <= 44

// Any setup, for a test to generate. A Setup that's generated directly nearly always has a dial at
// one of its ends, and so hardly ever walks far.
pub data Notches { angle: AngleNotch, stiffness: StiffnessNotch, shove: Shove }

pub fn Notches.setup(self) -> Setup {
  Setup { angle: 5 * @angle, stiffness: 5 * @stiffness, shove: @shove }
}

const middling = Setup { angle: 185, stiffness: 120, shove: 9 }

test "a setup reads in its own units" {
  expect Dial.all.map(dial => middling.reading(dial)) == ["18.5°", "12.0 kN/m", "0.9 m/s"]
  expect middling.radians().is_near(0.32289, 0.00001)
  expect middling.newtons_per_meter() == 12_000.0
  expect middling.meters_per_second() == 0.9
}

test "a dial goes to its nearest notch, and stops at its ends" {
  expect middling.turned(:angle, 212).angle == 210
  expect middling.turned(:angle, 213).angle == 215
  expect middling.turned(:stiffness, 9000).stiffness == 220
  expect middling.turned(:shove, -4).shove == 2
}
