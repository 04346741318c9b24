// Finds ways round the furniture. These are only suggestions, which the partner's rules then check.
import ./geometry { Area, Point }
import ./room { Room }
import ./vector { Vector }

// Dancers like to leave this much room between themselves and the furniture.
const elbow_room = 110

const open_floor = grown(room.floor, -elbow_room)

// The ways through one room, which are worked out once.
pub type Ways {
  pub readonly plan: Frozen<Room>,
  obstacles: List<Area>,
  // A shortest way only ever turns at a corner of the furniture.
  corners: List<Vector> = [],
  corner_distances: List<List<F64>> = [],
}
  claim @corner_distances.size == @corners.size
  claim every row in @corner_distances { row.size == @corners.size }

pub fn through(plan: Room) -> Frozen<Ways> {
  obstacles = plan.furniture.map(area => grown(area, elbow_room))
  bare = Ways { plan: Frozen.of(plan), obstacles }
  corners = obstacles.flat_map(area => corners_of(grown(area, 60))).filter(it => bare.is_open(it))
  Frozen.of(Ways { ..bare, corner_distances: bare.shortest_ways(corners), corners })
}

fn grown(area: Area, margin: Int) -> Area {
  Area {
    left: area.left - margin,
    top: area.top - margin,
    right: area.right + margin,
    bottom: area.bottom + margin,
  }
}

pub fn Ways.is_open(self, spot: Vector) -> Bool {
  point = spot.point()
  open_floor.has(point) and not @obstacles.any(area => area.has(point))
}

pub fn Ways.nearest_open(self, spot: Vector) -> Vector {
  claim never panics
  claim @plan.is_free(result.point())

  inside = Vector {
    x: spot.x.clamp(F64(open_floor.left), F64(open_floor.right)),
    y: spot.y.clamp(F64(open_floor.top), F64(open_floor.bottom)),
  }

  if @is_open(inside) { return inside }

  // Where two pieces stand together, the nearest way out may be past the other one's edge.
  exits = @obstacles.flat_map(area => exits_from(inside, grown(area, 2))).filter(it => @is_open(it))
  exits.min_by(exit => (exit - inside).length()) else Vector.at(@plan.refuge)
}

fn exits_from(spot: Vector, area: Area) -> List<Vector> {
  [
    Vector { ..spot, x: F64(area.left) },
    Vector { ..spot, x: F64(area.right) },
    Vector { ..spot, y: F64(area.top) },
    Vector { ..spot, y: F64(area.bottom) },
  ]
}

// The stretch of a line that's between two limits on one axis, where 0 is its start and 1 its end.
fn stretch_within(from: F64, to: F64, low: Int, high: Int) -> (F64, F64) {
  if from == to {
    return if F64(low) <= from <= F64(high) { (0.0, 1.0) } else { (1.0, 0.0) }
  }

  (a, b) = ((F64(low) - from) / (to - from), (F64(high) - from) / (to - from))
  (max(min(a, b), 0.0), min(max(a, b), 1.0))
}

// How much of a line, from 0 to 1, can be walked before it meets furniture or a wall.
pub fn Ways.open_share(self, from: Vector, to: Vector) -> F64 {
  (_, to_side_wall) = stretch_within(from.x, to.x, open_floor.left, open_floor.right)
  (_, to_end_wall) = stretch_within(from.y, to.y, open_floor.top, open_floor.bottom)
  var share = min(to_side_wall, to_end_wall)
  for area in @obstacles {
    across = stretch_within(from.x, to.x, area.left, area.right)
    down = stretch_within(from.y, to.y, area.top, area.bottom)
    entry = max(across.0, down.0)
    if entry < min(across.1, down.1) { share = min(share, entry) }
  }

  max(share, 0.0)
}

pub fn Ways.is_in_sight(self, from: Vector, to: Vector) -> Bool {
  @open_share(@nearest_open(from), @nearest_open(to)) == 1.0
}

// The length of a straight walk, which is infinite if something is in the way.
fn Ways.walk_length(self, from: Vector, to: Vector) -> F64 {
  if @open_share(from, to) < 1.0 { F64.infinity() } else { (to - from).length() }
}

fn corners_of(area: Area) -> List<Vector> {
  [area.left, area.right].flat_map(x => [area.top, area.bottom].map(y => Vector {
    x: F64(x),
    y: F64(y),
  }))
}

// This is the Floyd–Warshall algorithm.
fn Ways.shortest_ways(self, corners: [Vector]) -> List<List<F64>> {
  var ways = corners.map(from => corners.map(to => @walk_length(from, to)))
  for via in 0..corners.size {
    for from in 0..corners.size {
      for to in 0..corners.size {
        ways[from][to] = min(ways[from][to], ways[from][via] + ways[via][to])
      }
    }
  }

  ways
}

// Where to head next on the way to a goal: the goal itself if it's in sight, or else a corner.
pub fn Ways.waypoint(self, from: Vector, goal: Vector) -> Vector {
  (start, end) = (@nearest_open(from), @nearest_open(goal))
  if @is_in_sight(start, end) { return end }

  last_walks = @corners.map(corner => @walk_length(corner, end))
  var best = start, shortest = F64.infinity()
  for first, corner in @corners {
    first_walk = @walk_length(start, corner)
    if first_walk < 10.0 { continue }  // This corner has been reached already.
    for last, last_walk in last_walks {
      length = first_walk + @corner_distances[first][last] + last_walk
      if length < shortest {
        best = corner
        shortest = length
      }
    }
  }

  best
}
