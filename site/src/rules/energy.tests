const gentle = Setup { angle: 180, stiffness: 100, shove: 20 }

test "each energy matches a sum done by hand" {
  body = Body {
    hip: Vector { x: 3.0, y: 0.5 },
    velocity: Vector { x: 3.0, y: -4.0 },
    left: :planted(Vector { x: 3.0, y: -0.4 }, 1.0),
    right: :planted(Vector { x: 3.3, y: 0.1 }, 0.7),
    due: :left,
  }

  expect shove_energy(gentle) == 160.0
  expect body.motion_energy() == 1000.0
  expect body.spring_energy(gentle).is_near(50.0 + 200.0, 1e-9)
  expect body.drop_energy().is_near(392.4, 1e-9)
}

test "the tub may trade height for speed, but gets nothing for free" {
  var tub = Tub(gentle)
  aloft = Body { ..tub.body, left: :slack }
  expect not tub.move_to(Body { ..aloft, velocity: Vector { x: 2.01 } })
  expect not tub.move_to(Body { ..aloft, hip: Vector { y: 1.01 } })
  expect not tub.move_to(Body { ..aloft, right: :planted(Vector { y: 0.1 }, 1.0) })
  expect not tub.move_to(Body { ..aloft, velocity: Vector { x: F64.nan() } })
  expect tub.body == Tub(gentle).body

  expect not tub.move_to(Body { ..aloft, hip: Vector {}, velocity: Vector { x: 4.9 } })
  expect tub.move_to(Body { ..aloft, hip: Vector {}, velocity: Vector { x: 4.8 } })
}

test "energy that has been lost can't be had back" {
  var tub = Tub(gentle)
  expect tub.move_to(Body { ..tub.body, velocity: Vector { x: 1.0 } })
  expect not tub.move_to(Body { ..tub.body, velocity: Vector { x: 1.5 } })
}
