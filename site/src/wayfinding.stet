// Finds ways round the furniture. These are only suggestions, which the partner's rules then check.
import ./geometry { Area, Point }
import ./room { Room }
import ./vector { Vector }

// Dancers like to leave this much room between themselves and the furniture.
const elbow_room = 110

// They round a corner this much wider still, where there's room to.
const widest_berth = 60

const open_floor = grown(room.floor, -elbow_room)

data Corner { at: Vector, berth: Int }

// The ways through one room, which are worked out once.
pub type Ways {
  pub readonly plan: Frozen<Room>,
  obstacles: List<Area>,
  // Where to go from a spot that has no way out, such as one that isn't a number.
  refuge: Vector,
  // A shortest way only ever turns at a corner of the furniture.
  corners: List<Corner> = [],
  corner_distances: List<List<F64>> = [],
}
  claim @plan.is_free(@refuge.point())
  claim @obstacles.size == @plan.furniture.size
  claim every i in 0..@obstacles.size { @obstacles[i].holds(@plan.furniture[i]) }
  claim @corner_distances.size == @corners.size
  claim every row in @corner_distances { row.size == @corners.size }

pub fn through(plan: Room) -> Frozen<Ways> {
  obstacles = obstacles_in(plan)
  bare = Ways { plan: Frozen.of(plan), obstacles, refuge: refuge_in(plan) }
  corners = obstacles
    .flat_map(area => corners_of(area, berth_for(area, obstacles)))
    .filter(corner => bare.is_open(corner.at))
  Frozen.of(Ways { ..bare, corner_distances: bare.shortest_ways(corners), corners })
}

// There are more of these spots than pieces, and no piece is long enough to cover two.
fn refuge_in(plan: Room) -> Vector {
  spots = [4800.0, 3200.0, 6400.0, 1600.0, 8000.0, 0.0].map(x => Vector { x, y: 3200.0 })
  spots.first_where(spot => plan.is_free(spot.point())) else panic("every spot is covered")
}

// Their edges are on whole centimeters, so that no way through is too fine to steer along.
fn obstacles_in(plan: Room) -> List<Area> {
  plan.furniture.map(area => Area {
    left: to_centimeter(area.left - elbow_room),
    top: to_centimeter(area.top - elbow_room),
    right: to_centimeter(area.right + elbow_room),
    bottom: to_centimeter(area.bottom + elbow_room),
  })
}

fn to_centimeter(millimeters: Int) -> Int { (millimeters + 5).floor_div(10) * 10 }

// Going no more than halfway across the narrowest gap beside a piece keeps every gap passable.
fn berth_for(area: Area, obstacles: [Area]) -> Int {
  to_walls: List<Int> = [
    area.left - open_floor.left,
    area.top - open_floor.top,
    open_floor.right - area.right,
    open_floor.bottom - area.bottom,
  ]
  to_others = obstacles.map(other => {
    across = max(other.left - area.right, area.left - other.right)
    max(across, max(other.top - area.bottom, area.top - other.bottom))
  })

  var berth = widest_berth
  for gap in to_walls + to_others {
    if gap > 0 { berth = min(berth, gap / 2) }
  }

  berth
}

fn grown(area: Area, margin: Int) -> Area {
  Area {
    left: area.left - margin,
    top: area.top - margin,
    right: area.right + margin,
    bottom: area.bottom + margin,
  }
}

fn is_open_among(obstacles: [Area], point: Point) -> Bool {
  open_floor.has(point) and not obstacles.any(area => area.has(point))
}

pub fn Ways.is_open(self, spot: Vector) -> Bool { is_open_among(@obstacles, spot.point()) }

// Whether some of the open floor can't be reached from the rest. The obstacles' edges cut the floor
// into cells that are each wholly open or wholly not, and this floods them from an open one.
pub fn shuts_off_floor(plan: Room) -> Bool {
  obstacles = obstacles_in(plan)
  columns = (obstacles.flat_map(area => [area.left, area.right + 1]) + [open_floor.left]).sorted()
  rows = (obstacles.flat_map(area => [area.top, area.bottom + 1]) + [open_floor.top]).sorted()
  var is_unreached = columns.map(x => rows.map(y => {
    is_open_among(obstacles, Vector { x: F64(x), y: F64(y) }.point())
  }))

  first = is_unreached.find_where(cells => cells.has(true)) else return false
  var to_visit: List<(Int, Int)> = [(first, is_unreached[first].find(true) else never)]
  while to_visit.pop() is some((i, j)) {
    if not (0 <= i < columns.size and 0 <= j < rows.size and is_unreached[i][j]) { continue }
    is_unreached[i][j] = false
    to_visit.extend([(i - 1, j), (i + 1, j), (i, j - 1), (i, j + 1)])
  }

  is_unreached.any(cells => cells.has(true))
}

pub fn Ways.nearest_open(self, spot: Vector) -> Vector {
  claim never panics
  claim @plan.is_free(result.point())

  inside = Vector {
    x: spot.x.clamp(F64(open_floor.left), F64(open_floor.right)),
    y: spot.y.clamp(F64(open_floor.top), F64(open_floor.bottom)),
  }

  if @is_open(inside) { return inside }

  // Where pieces stand together, the nearest way out may be past one's side and another's end.
  columns = @obstacles.flat_map(area => [F64(area.left) - 2.0, F64(area.right) + 2.0]) + [inside.x]
  rows = @obstacles.flat_map(area => [F64(area.top) - 2.0, F64(area.bottom) + 2.0]) + [inside.y]
  var nearest = @refuge, least = F64.infinity()
  for x in columns {
    for y in rows {
      squared = (x - inside.x) * (x - inside.x) + (y - inside.y) * (y - inside.y)
      if squared < least and @is_open(Vector { x, y }) {
        nearest = Vector { x, y }
        least = squared
      }
    }
  }

  nearest
}

// Whether open floor is one short step away. In the usual room, it always is.
pub fn Ways.is_by_open_floor(self, point: Point) -> Bool {
  exit = @nearest_open(Vector.at(point)).point()
  point.is_within(200, exit) and @plan.is_clear(point, exit)
}

// The stretch of a line that's between two limits on one axis, where 0 is its start and 1 its end.
fn stretch_within(from: F64, to: F64, low: Int, high: Int) -> (F64, F64) {
  if from == to {
    return if F64(low) <= from <= F64(high) { (0.0, 1.0) } else { (1.0, 0.0) }
  }

  (a, b) = ((F64(low) - from) / (to - from), (F64(high) - from) / (to - from))
  (max(min(a, b), 0.0), min(max(a, b), 1.0))
}

// How much of a line, from 0 to 1, can be walked before it meets furniture or a wall.
pub fn Ways.open_share(self, from: Vector, to: Vector) -> F64 {
  (_, to_side_wall) = stretch_within(from.x, to.x, open_floor.left, open_floor.right)
  (_, to_end_wall) = stretch_within(from.y, to.y, open_floor.top, open_floor.bottom)
  var share = min(to_side_wall, to_end_wall)
  for area in @obstacles {
    across = stretch_within(from.x, to.x, area.left, area.right)
    down = stretch_within(from.y, to.y, area.top, area.bottom)
    (entry, exit) = (max(across.0, down.0), min(across.1, down.1))

    // Grazing a corner counts, or a line could slip between two that meet at a point.
    if entry < exit or (entry == exit and entry > 0.0) { share = min(share, entry) }
  }

  max(share, 0.0)
}

pub fn Ways.is_in_sight(self, from: Vector, to: Vector) -> Bool {
  @open_share(@nearest_open(from), @nearest_open(to)) == 1.0
}

// The length of a straight walk, which is infinite if something is in the way.
fn Ways.walk_length(self, from: Vector, to: Vector) -> F64 {
  if @open_share(from, to) < 1.0 { F64.infinity() } else { (to - from).length() }
}

fn corners_of(obstacle: Area, berth: Int) -> List<Corner> {
  area = grown(obstacle, berth)
  [area.left, area.right].flat_map(x => [area.top, area.bottom].map(y => Corner {
    at: Vector { x: F64(x), y: F64(y) },
    berth,
  }))
}

// This is the Floyd–Warshall algorithm.
fn Ways.shortest_ways(self, corners: [Corner]) -> List<List<F64>> {
  var ways = corners.map(from => corners.map(to => @walk_length(from.at, to.at)))
  for via in 0..corners.size {
    for from in 0..corners.size {
      for to in 0..corners.size {
        ways[from][to] = min(ways[from][to], ways[from][via] + ways[via][to])
      }
    }
  }

  ways
}

// Where to head next on the way to a goal: the goal itself if it's in sight, or else a corner.
pub fn Ways.waypoint(self, from: Vector, goal: Vector) -> Vector {
  (start, end) = (@nearest_open(from), @nearest_open(goal))
  if @is_in_sight(start, end) { return end }

  last_walks = @corners.map(corner => @walk_length(corner.at, end))
  var best = start, shortest = F64.infinity()
  for first, corner in @corners {
    first_walk = @walk_length(start, corner.at)
    if first_walk < F64(corner.berth) / 6.0 { continue }  // This corner has been reached already.
    for last, last_walk in last_walks {
      length = first_walk + @corner_distances[first][last] + last_walk
      if length < shortest {
        best = corner.at
        shortest = length
      }
    }
  }

  best
}
