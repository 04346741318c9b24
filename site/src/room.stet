// The launderette's floor plan, and where in it a dancer may stand and step.
import ./geometry { Area, Point, furthest }

pub const width = 9600
pub const height = 6400

// The strip above the floor is the back wall.
pub const floor = Area { left: 0, top: 900, right: width, bottom: height }

// The machines on the back wall never move.
pub const washers = Area { left: 0, top: 400, right: 3400, bottom: 1240 }
pub const dryers = Area { left: 6880, top: 400, right: 9600, bottom: 1240 }

// The loose furniture.
pub table Piece | title: Str          | width: u16 | height: u16 | usual_x: u16 | usual_y: u16 {
  island        | "Island of washers" | 1360       | 840         | 6000         | 3200
  middle_bench  | "Middle bench"      | 1500       | 480         | 2000         | 3500
  other_bench   | "Other bench"       | 1500       | 480         | 7519         | 5920
  basket        | "Basket"            | 580        | 500         | 9020         | 5900
  plant         | "Plant"             | 560        | 680         | 0            | 5720
}

// The corner is the top left one, whichever way the piece is turned.
pub data Place { corner: Point, is_turned: Bool = false }

pub fn Piece.usual_place(self) -> Place { Place { corner: Point { x: @usual_x, y: @usual_y } } }

pub fn Piece.area_at(self, place: Place) -> Area {
  (across, down) = if place.is_turned { (@height, @width) } else { (@width, @height) }
  (left, top) = (place.corner.x, place.corner.y)
  Area { left, top, right: left + across, bottom: top + down }
}

pub fn Piece.can_turn(self) -> Bool { self is :middle_bench | :other_bench }

// Its place after a quarter turn about its center.
pub fn Piece.turned(self, place: Place) -> Place {
  area = @area_at(place)
  shift = (area.width() - area.height()) / 2
  corner = Point { x: area.left + shift, y: area.top - shift }
  Place { corner, is_turned: not place.is_turned }
}

// The nearest place at which it's wholly on the floor.
pub fn Piece.kept_on_floor(self, place: Place) -> Place {
  claim floor.holds(@area_at(result))
  claim if floor.holds(@area_at(place)) { result == place }

  area = @area_at(place)
  x = area.left.clamp(floor.left, floor.right - area.width())
  y = area.top.clamp(floor.top, floor.bottom - area.height())
  Place { ..place, corner: Point { x, y } }
}

// Each piece's place, in the order of Piece. One that's in the storeroom has none.
pub type Places = [Place?; 5]

pub type Room {
  pub readonly places: Places,
  // The floor that each piece covers, loose or not.
  pub readonly furniture: List<Area>,
}
  claim @furniture == furniture_at(@places)
  // Nothing that's drawn is left out of the rules.
  claim @furniture.has(washers) and @furniture.has(dryers)
  claim every piece: Piece {
    if @places[Int(piece)] is some(place) { @furniture.has(piece.area_at(place)) }
  }
  claim every area in @furniture { area.left < area.right and area.top < area.bottom }

pub const usual = Room([
  Piece.island.usual_place(),
  Piece.middle_bench.usual_place(),
  Piece.other_bench.usual_place(),
  Piece.basket.usual_place(),
  Piece.plant.usual_place(),
])

pub fn Room.new(places: Places) -> Room { Room { places, furniture: furniture_at(places) } }

fn furniture_at(places: Places) -> List<Area> {
  var areas: List<Area> = [washers, dryers]
  for piece in Piece.all {
    if places[Int(piece)] is some(place) { areas.push(piece.area_at(place)) }
  }

  areas
}

pub fn Room.place_of(self, piece: Piece) -> Place? { @places[Int(piece)] }

// The same room with one piece moved, or put away.
pub fn Room.moving(self, piece: Piece, to: Place?) -> Room {
  var places = @places
  places[Int(piece)] = to
  Room(places)
}

pub fn Room.is_on_floor(self) -> Bool {
  Piece.all.all(piece => @place_of(piece).map(place => floor.holds(piece.area_at(place))) else true)
}

pub fn Room.has_overlap(self) -> Bool {
  claim result == any i in 0..@furniture.size {
    any j in 0..i { @furniture[j].overlaps(@furniture[i]) }
  }

  for i, area in @furniture {
    if @furniture[..i].any(other => other.overlaps(area)) { return true }
  }

  false
}

// Whether a point is on the floor, and outside all the furniture.
pub fn Room.is_free(self, point: Point) -> Bool {
  // The other claims rest on this function, so here it's said again without its helpers.
  spec is_on_floor = 0 <= point.x <= width and floor.top <= point.y <= height
  spec is_off_furniture = every area in @furniture {
    point.x < area.left or point.x > area.right or point.y < area.top or point.y > area.bottom
  }

  claim result == (is_on_floor and is_off_furniture)

  floor.has(point) and @furniture.all(area => not area.has(point))
}

// This holds of every point on the straight line between two others, and of some beside it.
pub spec fn is_between(point: Point, from: Point, to: Point) -> Bool {
  (from.x <= point.x <= to.x or to.x <= point.x <= from.x)
    and (from.y <= point.y <= to.y or to.y <= point.y <= from.y)
}

// Testing only where a step lands would let it jump a bench or cut a corner.
pub fn Room.is_clear(self, from: Point, to: Point) -> Bool {
  claim if result { @is_free(from) and @is_free(to) }
  claim every point: Point {
    if result and is_between(point, from, to) { @is_free(point) }
  }

  // A step is never refused unless something is in the way.
  claim result or any point: Point { is_between(point, from, to) and not @is_free(point) }

  swept = Area.spanning(from, to)

  // What's in the way is the point of that piece that's nearest to the start.
  prove every area in @furniture {
    if area.touches(swept) {
      is_between(nearest_in(area, from), from, to) and not @is_free(nearest_in(area, from))
    }
  }

  floor.has(from) and floor.has(to) and @furniture.all(area => not area.touches(swept))
}

spec fn nearest_in(area: Area, point: Point) -> Point {
  Point {
    x: max(area.left, min(point.x, area.right)).clamp(-furthest, furthest),
    y: max(area.top, min(point.y, area.bottom)).clamp(-furthest, furthest),
  }
}
