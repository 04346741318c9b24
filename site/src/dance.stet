// Joins the count, the footwork and the partner's rules into one tick of the dance.
import ./choreography
import ./figures { Count, Figure, ticks_per_beat }
import ./footwork { Footwork }
import ./geometry { Point }
import ./partner { Partner, in_reach, is_fair_move, is_stranded, twirl_fits }
import ./room
import ./vector { Vector }
import ./wayfinding { Ways }

// The count would overflow in the end. At 60 ticks a second, this is half a million years.
const most_ticks = 1_000_000_000_000_000

pub type Dance { pub readonly count: Count, pub readonly partner: Partner, footwork: Footwork }
  // Steps are only left while the figure is a twirl, and there's one for each tick that it has
  // left.
  claim if not @partner.twirl.is_empty() {
    @count.figure() == :twirl
      and @partner.twirl.size == Figure.twirl.ticks() - @count.ticks_danced()
  }

// The partner starts beside the leader, and not across a bench from them.
pub fn Dance.new(ways: Frozen<Ways>, leader: Point) -> Dance {
  claim never panics
  claim terminates
  claim result.partner.leader == leader and result.count.tick == 0 and result.count.turn is none
  claim result.partner.plan == ways.plan

  (at, gap) = (Vector.at(leader), choreography.walking_gap)
  sides = [Vector { y: gap }, Vector { y: -gap }, Vector { x: gap }, Vector { x: -gap }]
  beside = sides
      .map(side => ways.nearest_open(at + side))
      .first_where(spot => ways.is_in_sight(at, spot) and in_reach(spot.point(), leader))
    else ways.nearest_open(at)
  dancer = Partner(ways.plan, beside.point(), leader)
  Dance { count: Count(), footwork: Footwork(ways, dancer), partner: dancer }
}

pub fn Dance.ways(self) -> Frozen<Ways> { @footwork.ways }
pub fn Dance.way_out_of_crack(self) -> Point? { @footwork.way_out() }

pub fn Dance.tick(edit self, leader: Point, is_drawing: Bool) {
  require @count.tick < most_ticks
  spec planned = (old @partner).twirl
  claim never panics
  claim terminates
  claim @partner.leader == leader and is_fair_move(old @partner, @partner)

  // Whatever counts as a fair move, the partner touches no furniture and its arm isn't stretched.
  claim every point: Point {
    if room.is_between(point, old @partner.at, @partner.at) { @partner.plan.is_free(point) }
  }

  claim if @partner.is_holding {
    in_reach(@partner.at, leader)
  } else {
    @partner.at == old @partner.at
  }

  // The partner lets go exactly when no step could keep hold, whether it was suggested or not.
  claim if old @partner.is_holding {
    @partner.is_holding == not is_stranded(@partner.plan, old @partner.at, leader)
  }

  // It takes hold again as soon as the leader is in reach.
  claim if in_reach(old @partner.at, leader) { @partner.is_holding }

  // A partner that has let go waits until the leader comes back.
  claim if not old @partner.is_holding and not in_reach(old @partner.at, leader) {
    @partner.at == old @partner.at
  }

  // A figure gives way exactly when its beats are up, whatever the leader does.
  claim @count.tick == old @count.tick + 1
  claim if old @count.turn is some(turn) {
    (@count.turn != turn) == (@count.tick - turn.began == turn.figure.beats * ticks_per_beat)
  }

  // On a free beat, a couple who are hand in hand begin the figure that was chosen for them. The
  // one exception is that a sway stands in for a twirl that doesn't fit.
  claim if @count.is_on_beat() and @count.ticks_danced() == 0 {
    @count.figure() == if @partner.is_holding { @figure_due() } else { none }
  }

  // So a sway never takes the place of a twirl that there was room for, or of any other figure.
  claim if @count.figure() == :sway and @count.ticks_danced() == 0 {
    @footwork.choice() == :twirl and not twirl_fits(@partner, @footwork.twirl_steps())
  }

  // A twirl starts with clear floor for every one of its ticks, all in reach of the leader.
  claim if @count.figure() == :twirl and @count.ticks_danced() == 0 {
    @partner.twirl.size == Figure.twirl.ticks() and twirl_fits(@partner, @partner.twirl)
  }

  // It then goes on, a step at a time, unless the leader pulls out of reach.
  claim if not planned.is_empty() and in_reach(planned[0], leader) {
    @partner.is_holding and @partner.twirl.size == planned.size - 1
  }

  // For a leader who stands still, each step is the one that was planned.
  claim if not planned.is_empty()
      and in_reach(planned[0], leader)
      and leader == old @partner.leader {
    [@partner.at] + @partner.twirl == planned
  }

  // A twirl that has been broken isn't taken up again partway through.
  claim if planned.is_empty() and @count.ticks_danced() > 0 { @partner.twirl.is_empty() }

  @footwork.watch(@partner, leader, is_drawing)
  has_twirled = not @partner.twirl.is_empty() and @partner.twirl_on(leader)
  if not has_twirled {
    suggestions = @footwork.suggest(@partner.at, @count)
    @partner.follow(leader, suggestions)
  }

  @footwork.note_step(@partner.at)
  @count.advance()
  if @count.can_begin() and @partner.is_holding { @begin_figure() }
}

spec fn Dance.figure_due(self) -> Figure? {
  chosen = @footwork.choice()
  if chosen == :twirl and not twirl_fits(@partner, @footwork.twirl_steps()) {
    :sway
  } else {
    chosen
  }
}

fn Dance.begin_figure(edit self) {
  proved require @count.can_begin()

  figure = @footwork.choice() else return
  @footwork.open(figure, @partner)
  is_cramped = figure == :twirl and not @partner.begin_twirl(@footwork.twirl_steps())
  @count.begin(if is_cramped { :sway } else { figure })
}
