const above_bench = Point { x: 2700, y: 3400 }
const below_bench = Point { x: 2700, y: 4100 }

test "the open floor is free, and the wall, the washers and a bench's edge aren't" {
  expect is_free(above_bench) and is_free(below_bench)
  expect not is_free(Point { x: 5000, y: 899 })
  expect not is_free(Point { x: 6500, y: 3600 })
  expect not is_free(Point { x: 2000, y: 3500 })
}

test "a step can go along a bench, but not over it or across its corner" {
  expect is_clear(above_bench, Point { x: 3600, y: 3499 })
  expect not is_clear(above_bench, below_bench)
  expect not is_clear(Point { x: 1950, y: 3600 }, Point { x: 2100, y: 3450 })
}

test "no two pieces of furniture overlap" {
  for i, piece in furniture {
    expect furniture[..i].all(other => not other.area.touches(piece.area))
  }
}

test "there's no crack that the partner could squeeze into and not find its way out of" {
  for piece in furniture {
    area = piece.area
    var gaps: List<Int> = [
      area.left - floor.left,
      area.top - floor.top,
      floor.right - area.right,
      floor.bottom - area.bottom,
    ]
    for other in furniture {
      across = max(other.area.left - area.right, area.left - other.area.right)
      gaps.push(max(across, max(other.area.top - area.bottom, area.top - other.area.bottom)))
    }

    expect gaps.all(gap => gap <= 1 or gap >= 500)
  }
}
