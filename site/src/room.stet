// The launderette's floor plan, and where in it a dancer may stand and step.
import ./geometry { Area, Point, furthest }

pub const width = 9600
pub const height = 6400

// The strip above the floor is the back wall.
pub const floor = Area { left: 0, top: 900, right: width, bottom: height }

pub type Kind = washers | dryers | bench | basket | plant
pub data Furniture { kind: Kind, area: Area }

pub const furniture: List<Furniture> = [
  Furniture { kind: :washers, area: Area { left: 0, top: 400, right: 3400, bottom: 1240 } },
  Furniture { kind: :dryers, area: Area { left: 6880, top: 400, right: 9600, bottom: 1240 } },
  Furniture { kind: :washers, area: Area { left: 6000, top: 3200, right: 7360, bottom: 4040 } },
  Furniture { kind: :bench, area: Area { left: 2000, top: 3500, right: 3500, bottom: 3980 } },
  Furniture { kind: :bench, area: Area { left: 7519, top: 5920, right: 9019, bottom: 6400 } },
  Furniture { kind: :basket, area: Area { left: 9020, top: 5900, right: 9600, bottom: 6400 } },
  Furniture { kind: :plant, area: Area { left: 0, top: 5720, right: 560, bottom: 6400 } },
]

// Whether a point is on the floor, and outside all the furniture.
pub fn is_free(point: Point) -> Bool {
  // The other claims rest on this function, so here it's said again without its helpers.
  spec is_on_floor = 0 <= point.x <= width and floor.top <= point.y <= height
  spec is_off_furniture = every piece in furniture {
    point.x < piece.area.left
      or point.x > piece.area.right
      or point.y < piece.area.top
      or point.y > piece.area.bottom
  }

  claim result == (is_on_floor and is_off_furniture)

  floor.has(point) and furniture.all(piece => not piece.area.has(point))
}

// This holds of every point on the straight line between two others, and of some beside it.
pub spec fn is_between(point: Point, from: Point, to: Point) -> Bool {
  (from.x <= point.x <= to.x or to.x <= point.x <= from.x)
    and (from.y <= point.y <= to.y or to.y <= point.y <= from.y)
}

// Testing only where a step lands would let it jump a bench or cut a corner.
pub fn is_clear(from: Point, to: Point) -> Bool {
  claim if result { is_free(from) and is_free(to) }
  claim every point: Point {
    if result and is_between(point, from, to) { is_free(point) }
  }

  // A step is never refused unless something is in the way.
  claim result or any point: Point { is_between(point, from, to) and not is_free(point) }

  swept = Area.spanning(from, to)

  // What's in the way is the point of that piece that's nearest to the start.
  prove every piece in furniture {
    if piece.area.touches(swept) {
      is_between(nearest_in(piece.area, from), from, to)
        and not is_free(nearest_in(piece.area, from))
    }
  }

  floor.has(from) and floor.has(to) and furniture.all(piece => not piece.area.touches(swept))
}

spec fn nearest_in(area: Area, point: Point) -> Point {
  Point {
    x: max(area.left, min(point.x, area.right)).clamp(-furthest, furthest),
    y: max(area.top, min(point.y, area.bottom)).clamp(-furthest, furthest),
  }
}
