// The rules that the partner keeps. Other modules suggest steps, but only this one can move it.
import ./geometry { Coordinate, Point }
import ./room { Room }

pub const arms_length = 1000

// The furthest that the partner can go in one tick. A faster leader leaves it behind.
pub const longest_stride = 420

pub type Partner {
  // The room that it dances in, which never changes under it.
  pub readonly plan: Frozen<Room>,
  pub readonly at: Point,
  // Where the leader's pen was at the last step.
  pub readonly leader: Point,
  pub readonly is_holding: Bool,
  // The steps that are left of a twirl, one for each tick.
  pub readonly twirl: List<Point> = [],
}
  claim @plan.is_free(@at)
  claim @is_holding == in_reach(@at, @leader)
  claim has_room(@plan, @at, @twirl)
  claim @is_holding or @twirl.is_empty()

pub fn in_reach(a: Point, b: Point) -> Bool {
  claim result == ((a.x - b.x) * (a.x - b.x) + (a.y - b.y) * (a.y - b.y) <= 1000 * 1000)

  a.is_within(arms_length, b)
}

pub fn Partner.new(plan: Frozen<Room>, at: Point, leader: Point) -> Partner {
  require plan.is_free(at)

  Partner { plan, at, leader, is_holding: in_reach(at, leader) }
}

pub fn is_stride(plan: Room, from: Point, to: Point) -> Bool {
  from.is_within(longest_stride, to) and plan.is_clear(from, to)
}

pub fn can_step(plan: Room, from: Point, to: Point, leader: Point) -> Bool {
  // A stricter rule would have the partner let go for nothing, and every other claim would hold.
  spec is_short = (to.x - from.x) * (to.x - from.x) + (to.y - from.y) * (to.y - from.y) <= 420 * 420
  claim result == (is_short and plan.is_clear(from, to) and in_reach(to, leader))

  in_reach(to, leader) and is_stride(plan, from, to)
}

// No point on the whole floor is one that the partner could step to and keep hold.
pub spec fn is_stranded(plan: Room, from: Point, leader: Point) -> Bool {
  every to: Point { not can_step(plan, from, to, leader) }
}

// Over half a million points are within a stride, but only one in each column needs trying.
fn shortest_step(plan: Room, from: Point, leader: Point) -> Point? {
  claim if result is some(step) {
    can_step(plan, from, step, leader)
  } else {
    is_stranded(plan, from, leader)
  }

  var steps = List<Point>()
  left = max(from.x - longest_stride, room.floor.left)
  right = min(from.x + longest_stride, room.floor.right)
  for x in left..right + 1 {
    invariant every step in steps { can_step(plan, from, step, leader) }
    invariant if steps.is_empty() {
      every to: Point { to.x >= x or not can_step(plan, from, to, leader) }
    }

    if step_in_column(plan, x, from, leader) is some(step) { steps.push(step) }
  }

  steps.min_by(step => step.squared_distance(from))
}

// Tries the point of a column that's nearest to the partner, of those in the leader's reach. A step
// to any other would be longer, and would sweep all the same floor.
fn step_in_column(plan: Room, x: Coordinate, from: Point, leader: Point) -> Point? {
  claim if result is some(step) { can_step(plan, from, step, leader) }
  claim if result is none {
    every to: Point { to.x != x or not can_step(plan, from, to, leader) }
  }

  spare = arms_length * arms_length - (x - leader.x) * (x - leader.x)
  if spare < 0 { return none }
  reach = spare.isqrt()
  step = Point { x, y: from.y.clamp(leader.y - reach, leader.y + reach) }

  // The leader reaches exactly `reach` up and down this column.
  prove every to: Point {
    if to.x == x and can_step(plan, from, to, leader) { can_step(plan, from, step, leader) }
  } by {
    squares_keep_order(reach + 1, to.y - leader.y)  // Any further would be out of reach.
    squares_keep_order(step.y - leader.y, reach)
  }

  if can_step(plan, from, step, leader) { step } else { none }
}

proof fn squares_keep_order(a: Int, b: Int) {
  claim if a.abs() <= b.abs() { a * a <= b * b }
}

// Whether all these steps can be taken, one after another.
pub fn has_room(plan: Room, from: Point, steps: [Point]) -> Bool {
  claim result == every i in 0..steps.size {
    is_stride(plan, if i == 0 { from } else { steps[i - 1] }, steps[i])
  }

  for i, step in steps {
    if not is_stride(plan, if i == 0 { from } else { steps[i - 1] }, step) { return false }
  }

  true
}

// Either the partner stood still, or it went hand in hand with the leader over clear floor.
pub spec fn is_fair_move(before: Partner, after: Partner) -> Bool {
  has_followed = after.is_holding
    and in_reach(after.at, after.leader)
    and is_stride(before.plan, before.at, after.at)
  identical(after.plan, before.plan) and (after.at == before.at or has_followed)
}

// Takes the first of the suggested steps that the rules allow, or else the shortest step that they
// do. If there's none at all, the partner lets go, and waits until the leader comes back.
pub fn Partner.follow(edit self, leader: Point, suggestions: [Point]) {
  spec is_waiting = not old @is_holding and not in_reach(old @at, leader)
  spec can_follow = suggestions.any(to => can_step(old @plan, old @at, to, leader))
  claim @leader == leader and is_fair_move(old self, self) and @twirl.is_empty()
  claim if is_waiting { @at == old @at and not @is_holding }
  claim if can_follow and not is_waiting { @is_holding and suggestions.has(@at) }
  claim if can_follow and not is_waiting {
    suggestions.first_where(to => can_step(old @plan, old @at, to, leader)) == @at
  }

  claim if not is_waiting { @is_holding == not is_stranded(@plan, old @at, leader) }

  @twirl.clear()
  (plan, from) = (@plan, @at)
  if @is_holding or in_reach(from, leader) {
    suggested = suggestions.first_where(to => can_step(plan, from, to, leader))
    @at = suggested else shortest_step(plan, from, leader) else from
  }

  @leader = leader
  @is_holding = in_reach(@at, leader)
}

// Whether every step of a twirl is over clear floor, and in reach of where the leader stands.
pub spec fn twirl_fits(dancer: Partner, steps: [Point]) -> Bool {
  has_room(dancer.plan, dancer.at, steps) and every step in steps { in_reach(step, dancer.leader) }
}

// A twirl is planned to its last step before it begins. Returns false if there's no room for it.
pub fn Partner.begin_twirl(edit self, steps: [Point]) -> Bool {
  claim result == (old @is_holding and twirl_fits(old self, steps))
  claim identical(self, if result { Partner { ..old self, twirl: steps } } else { old self })

  leader = @leader
  fits = @is_holding and has_room(@plan, @at, steps) and steps.all(step => in_reach(step, leader))
  if fits { @twirl = steps }
  fits
}

// Takes the twirl's next step. The twirl travels with the leader as long as the rest of it still
// fits, and otherwise keeps to the floor that it has. So furniture never stops it, and this only
// returns false if the leader has pulled away.
pub fn Partner.twirl_on(edit self, leader: Point) -> Bool {
  require not @twirl.is_empty()
  claim if in_reach((old @twirl)[0], leader) { result }
  claim if result { @leader == leader and is_fair_move(old self, self) }
  claim if result { @twirl.size == (old @twirl).size - 1 } else { identical(self, old self) }
  claim if result and leader == old @leader { [@at] + @twirl == old @twirl }

  carried = carry(@twirl, @leader, leader) else @twirl
  steps = if in_reach(carried[0], leader) and has_room(@plan, @at, carried) {
    carried
  } else {
    @twirl
  }

  if not in_reach(steps[0], leader) { return false }
  self = Partner { plan: @plan, at: steps[0], leader, is_holding: true, twirl: copy steps[1..] }
  true
}

// This is none if a step would be carried further than a Point can go.
fn carry(steps: [Point], from: Point, to: Point) -> List<Point>? {
  var carried = List<Point>()
  for step in steps {
    x = try Coordinate.of(step.x + to.x - from.x)
    y = try Coordinate.of(step.y + to.y - from.y)
    carried.push(Point { x, y })
  }

  carried
}
