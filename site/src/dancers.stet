// The two pens and their arms. Each pen is drawn standing, with its nib at the origin.
import math { pi, tau }
import ./dance { Dance }
import ./figures { Count, Figure, ticks_per_beat }
import ./partner { arms_length }
import ./vector { Vector }

const shoulder_height = 370.0

// The lean and the spin are in radians.
data Pose { nib: Vector, lean: F64, spin: F64 = 0.0 }

fn Pose.shoulder(self) -> Vector { @nib + Vector.polar(shoulder_height, @lean - pi / 2.0) }

// The two lean back against each other's weight, and rock with the beat.
fn poses(couple: Dance) -> (Pose, Pose) {
  (leading, following) = (Vector.at(couple.partner.leader), Vector.at(couple.partner.at))
  pull = if couple.partner.is_holding { (following.x - leading.x) / 3200.0 } else { 0.0 }
  rock = 0.07 * (pi * F64(couple.count.tick % (2 * ticks_per_beat)) / F64(ticks_per_beat)).cos()
  spin = 6.0 * tau * F64(couple.partner.twirl.size) / F64(Figure.twirl.ticks())
  (Pose { nib: leading, lean: rock - pull }, Pose { nib: following, lean: rock + pull, spin })
}

// The joined hands hang a little, and rise into an arch for the partner to pass under.
fn hand_height(count: Count) -> F64 {
  figure = count.figure() else return -60.0
  if figure is not :twirl | :under_arm { return -60.0 }
  progress = F64(count.ticks_danced()) / F64(figure.ticks())
  min(2.5 * (pi * progress).sin(), 1.0) * 480.0 - 60.0
}

// Given the leader's shoulder and the partner's, returns where their hands are.
fn hands(couple: Dance, leading: Vector, following: Vector) -> (Vector, Vector) {
  if not couple.partner.is_holding {
    offered = (following - leading).at_most(260.0)
    return (leading + offered, following - offered)
  }

  // When one pen is behind the other, they hold their hands out to the side.
  aside = max(280.0 - 0.7 * (following.x - leading.x).abs(), 0.0)
  joined = leading.toward(following, 0.5) + Vector { x: aside, y: -hand_height(couple.count) }
  (joined, joined)
}

pub view Couple(couple: Dance, is_down: Bool) {
  (leading, following) = poses(couple)

  if not couple.partner.is_holding {
    <circle class="reach" cx={following.nib.x} cy={following.nib.y} r={arms_length}/>
  }
  <ellipse id="leader-spot" class="shadow" cx={leading.nib.x} cy={leading.nib.y} rx="90" ry="36"/>
  <ellipse
    id="partner-spot"
    class="shadow"
    cx={following.nib.x}
    cy={following.nib.y}
    rx="90"
    ry="36"
  />
  <g class="couple" class.lifted={not is_down}>
    (leading_hand, following_hand) = hands(couple, leading.shoulder(), following.shoulder())
    <g class="leader"><Arm shoulder={leading.shoulder()} hand={leading_hand}/></g>
    <g class="partner"><Arm shoulder={following.shoulder()} hand={following_hand}/></g>

    // Whichever is nearer to the viewer is drawn last.
    if leading.nib.y <= following.nib.y { <LeadingPen pose={leading}/> }
    <FollowingPen pose={following} is_twirling={not couple.partner.twirl.is_empty()}/>
    if leading.nib.y > following.nib.y { <LeadingPen pose={leading}/> }
  </g>
}

view Arm(shoulder: Vector, hand: Vector) {
  elbow = Vector { x: shoulder.toward(hand, 0.7).x, y: shoulder.y + 70.0 }

  <path class="arm" d="M{shoulder.x} {shoulder.y}Q{elbow.x} {elbow.y} {hand.x} {hand.y}"/>
  <circle class="glove" cx={hand.x} cy={hand.y} r="42"/>
}

view LeadingPen(pose: Pose) {
  <g class="leader">
    <Pen pose={pose}>
      <path class="finery" d="M0-420l-86-44v88zl86-44v88z"/>
      <path class="barrel" d="M-110-640h220v-28h-46l10-130h-148l10 130h-46z"/>
      <rect class="brass" x="-64" y="-702" width="128" height="30"/>
    </Pen>
  </g>
}

view FollowingPen(pose: Pose, is_twirling: Bool) {
  <g class="partner">
    <Pen pose={pose}>
      <path
        class="finery skirt"
        class.flared={is_twirling}
        d="M-64-330h128l96 120q-40 50-80 14q-40 50-80 6q-40 44-80-6q-40 36-80-14z"
      />
      <circle class="brass" cy="-680" r="46"/>
    </Pen>
  </g>
}

view Pen(pose: Pose, children: view()) {
  <g transform="translate({pose.nib.x} {pose.nib.y}) rotate({pose.lean.to_degrees()})">
    <path class="brass" d="M0 0q-20-70-58-110l20-70h76l20 70q-38 40-58 110v-110"/>
    <rect class="barrel" x="-66" y="-660" width="132" height="490" rx="56"/>
    if pose.spin.cos() > -0.2 {
      <g
        class="face"
        transform="translate({pose.spin.sin() * 44.0} -540) scale({max(pose.spin.cos(), 0.3)} 1)"
      >
        <path d="M-42-14q14 18 28 0m28 0q14 18 28 0M-16 34q16 16 32 0"/>
      </g>
    }
    children()
  </g>
}
