type Terrain = curved_ridge | bell | cliff | level | broken_gradient

// Walls keep x from `west` to `east`.
type Hiker { terrain: Terrain, x: F64, y: F64, west: F64 = -1e9, east: F64 = 1e9 }

Hiker is Position {
  fn height(self) -> F64 {
    match @terrain {
      :curved_ridge => -(1.0 - @x).powi(2) - 100.0 * (@y - @x * @x).powi(2)
      :bell => (-@x * @x - @y * @y).exp()
      :cliff | :broken_gradient => @x
      :level => 0.0
    }
  }

  fn gradient(self) -> List<F64> {
    match @terrain {
      :curved_ridge => [2.0 * (1.0 - @x) + 400.0 * @x * (@y - @x * @x), -200.0 * (@y - @x * @x)]
      :bell => [-2.0 * @x * @height(), -2.0 * @y * @height()]
      :cliff => [1.0, 0.0]
      :level => [0.0, 0.0]
      :broken_gradient => [F64.infinity(), F64.nan()]
    }
  }

  fn walls(self) -> List<Wall> {
    [
      Wall { axis: 0, side: -1.0, distance: @x - @west },
      Wall { axis: 0, side: 1.0, distance: @east - @x },
    ]
  }

  fn moved_by(self, step: [F64]) -> Hiker? {
    if @terrain == :cliff and @x + step[0] > 10.0 { return none }
    Hiker { ..self, x: (@x + step[0]).clamp(@west, @east), y: @y + step[1] }
  }
}

test "it follows Rosenbrock's ridge to the top" {
  top = climb(Hiker { terrain: :curved_ridge, x: each(-1.2, 4.0), y: each(1.0, -3.0) }, 100)
  expect top.x.is_near(1.0, 0.01) and top.y.is_near(1.0, 0.01)
}

test "it climbs out of a shallow tail that bends upward" {
  expect climb(Hiker { terrain: :bell, x: 2.5, y: -1.0 }, 20).height() > 0.9999
}

test "it stops at the edge of where the function has values" {
  expect 9.999 < climb(Hiker { terrain: :cliff, x: 0.0, y: 0.0 }, 100).x <= 10.0
}

test "it stays put if there's no way up, or no step is allowed" {
  expect climb(Hiker { terrain: each(Terrain.level, :broken_gradient), x: 2.0, y: 0.0 }, 9).x == 2.0
  expect climb(Hiker { terrain: :bell, x: 1.0, y: 0.0 }, 0).x == 1.0
}

test "where a wall crosses the ridge, it ends at the wall and on the ridge" {
  (west, east, wall) = each((-2.0, 0.5, 0.5), (1.5, 4.0, 1.5), (0.3, 0.3, 0.3))
  x = west + (east - west) * F64(each(0..=10)) / 10.0
  top = climb(Hiker { terrain: :curved_ridge, x, y: F64(each(-3..=9)), west, east }, 100)
  expect top.x == wall and top.y.is_near(wall * wall, 0.001)
}

test "it leaves a wall that's only in the way at first" {
  (west, east) = (-1.2, 1.1)
  top = climb(
    Hiker { terrain: :curved_ridge, x: each(west, east), y: each(-3.0, 9.0), west, east },
    100,
  )
  expect top.x.is_near(1.0, 0.01) and top.y.is_near(1.0, 0.01)
}

test "a steep wall that's a hair away doesn't stop it" {
  x = 0.5 - (10.0).powi(-each(3..=16))
  top = climb(Hiker { terrain: :curved_ridge, x, y: each(0.26, 3.0), east: 0.5 }, 100)
  expect top.x.is_near(0.5, 1e-8) and top.y.is_near(0.25, 0.001)
}
