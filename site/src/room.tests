const above_bench = Point { x: 2700, y: 3400 }
const below_bench = Point { x: 2700, y: 4100 }

test "the open floor is free, and the wall, the washers and a bench's edge aren't" {
  expect usual.is_free(above_bench) and usual.is_free(below_bench)
  expect not usual.is_free(Point { x: 5000, y: 899 })
  expect not usual.is_free(Point { x: 6500, y: 3600 })
  expect not usual.is_free(Point { x: 2000, y: 3500 })
}

test "a step can go along a bench, but not over it or across its corner" {
  expect usual.is_clear(above_bench, Point { x: 3600, y: 3499 })
  expect not usual.is_clear(above_bench, below_bench)
  expect not usual.is_clear(Point { x: 1950, y: 3600 }, Point { x: 2100, y: 3450 })
}

test "no two pieces of the usual room's furniture overlap" {
  for i, piece in usual.furniture {
    expect usual.furniture[..i].all(other => not other.touches(piece))
  }
}

test "the usual room has no crack that the partner could squeeze into and not find its way out of" {
  for area in usual.furniture {
    var gaps: List<Int> = [
      area.left - floor.left,
      area.top - floor.top,
      floor.right - area.right,
      floor.bottom - area.bottom,
    ]
    for other in usual.furniture {
      across = max(other.left - area.right, area.left - other.right)
      gaps.push(max(across, max(other.top - area.bottom, area.top - other.bottom)))
    }

    expect gaps.all(gap => gap <= 1 or gap >= 500)
  }
}
