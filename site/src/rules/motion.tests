import ./setup as setups

const flat = Street { slope: 0.0, length: 16.0 }

// No setting of the dials lands both boots on one spot, but legs that hang straight down would.
test "if the boots land exactly level, the leg that was due keeps its turn" (due: Foot) {
  falling = Body {
    hip: Vector { x: 5.0, y: 1.001 },
    velocity: Vector { y: -1.0 },
    left: :reaching(1.0),
    right: :reaching(1.0),
    due,
  }

  next = walked(falling, setups.opening, flat)
  expect next.left is :planted(_, _) and next.right == next.left
  expect next.due == due
}
