// The rules that the partner keeps. Other modules suggest steps, but only this one can move it.
import ./geometry { Point }
import ./room

pub const arms_length = 1000

// The furthest that the partner can go in one tick. A faster leader leaves it behind.
pub const longest_stride = 420

pub type Partner {
  pub readonly at: Point,
  // Where the leader's pen was at the last step.
  pub readonly leader: Point,
  pub readonly is_holding: Bool,
}
  claim room.is_free(@at)
  claim @is_holding == in_reach(@at, @leader)

pub fn in_reach(a: Point, b: Point) -> Bool {
  claim result == ((a.x - b.x) * (a.x - b.x) + (a.y - b.y) * (a.y - b.y) <= 1000 * 1000)

  a.is_within(arms_length, b)
}

pub fn Partner.new(at: Point, leader: Point) -> Partner {
  require room.is_free(at)

  Partner { at, leader, is_holding: in_reach(at, leader) }
}

fn is_stride(from: Point, to: Point) -> Bool {
  from.is_within(longest_stride, to) and room.is_clear(from, to)
}

pub fn can_step(from: Point, to: Point, leader: Point) -> Bool {
  in_reach(to, leader) and is_stride(from, to)
}

// Either the partner stood still, or it went hand in hand with the leader over clear floor.
pub spec fn is_fair_move(before: Partner, after: Partner) -> Bool {
  after.at == before.at
    or (after.is_holding and in_reach(after.at, after.leader) and is_stride(before.at, after.at))
}

// Takes the first of the suggested steps that the rules allow. If there's none, the partner stands
// still, and lets go if the leader is out of reach. It then waits until the leader comes back.
pub fn Partner.follow(edit self, leader: Point, suggestions: [Point]) {
  spec is_waiting = not old @is_holding and not in_reach(old @at, leader)
  spec can_follow = suggestions.any(to => can_step(old @at, to, leader))
  claim @leader == leader and is_fair_move(old self, self)
  claim if is_waiting { @at == old @at and not @is_holding }
  claim if can_follow and not is_waiting { @is_holding and suggestions.has(@at) }

  from = @at
  if @is_holding or in_reach(from, leader) {
    if suggestions.first_where(to => can_step(from, to, leader)) is some(step) { @at = step }
  }

  @leader = leader
  @is_holding = in_reach(@at, leader)
}
