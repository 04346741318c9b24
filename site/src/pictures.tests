// Reads a picture back from its SVG, and judges it by the first three rules. Of the program's own
// code, this uses only the floor plan.
import ./room { Room }

// The paths of one swatch.
pub data Paths { leader: Text, partner: Text, laces: Text, faces: Text }

pub type Fault =
  | uneven_trails
  | off_the_floor
  | through_furniture
  | moved_out_of_reach
  | chased_the_leader
  | stray_lace
  | wrong_faces

pub data Spot { x: Int, y: Int }

pub fn read_poster(svg: Str) -> List<Paths> {
  svg.split_text(`<g class="swatch"`).list()[1..].map(group => Paths {
    leader: path_in(group, "leader-trail"),
    partner: path_in(group, "partner-trail"),
    laces: path_in(group, "laces"),
    faces: path_in(group, "front") + path_in(group, "back"),
  })
}

fn path_in(group: Str, class: Str) -> Text {
  (_, some(tag)) = group.cut_text("class=\"{class}\"") else panic("a path is missing")
  (_, some(value)) = tag.cut_text(` d="`) else panic("a path has no d")
  value.cut('"').0
}

// Each "M" in a path starts a stroke.
fn strokes_of(path: Str) -> List<List<Spot>> { path.split('M').list()[1..].map(spots_of) }

pub fn spots_of(path: Str) -> List<Spot> {
  spaced = path.replace("M", " ")
  spaced.words().list().map(pair => {
    (x, y) = pair.cut(',')
    Spot { x: number(x), y: number(y) }
  })
}

fn number(text: Str?) -> Int { text?.to_int() else panic("that isn't a whole number") }

fn are_close(a: Spot, b: Spot) -> Bool { (a.x - b.x).pow(2) + (a.y - b.y).pow(2) <= 1_000_000 }

// A line misses a rectangle if it's wholly to one side of it, or has all the corners on one side.
pub fn hits_furniture(plan: Room, a: Spot, b: Spot) -> Bool {
  plan.furniture.any(area => {
    if max(a.x, b.x) < area.left or min(a.x, b.x) > area.right { return false }
    if max(a.y, b.y) < area.top or min(a.y, b.y) > area.bottom { return false }
    sides = [area.left, area.right].flat_map(
      x => [area.top, area.bottom].map(y => (b.x - a.x) * (y - a.y) - (b.y - a.y) * (x - a.x))
    )
    sides.any(side => side >= 0) and sides.any(side => side <= 0)
  })
}

pub fn Paths.fault(self, plan: Room = room.usual) -> Fault? {
  (led, followed) = (spots_of(@leader), spots_of(@partner))
  if led.size != followed.size or led.size < 2 { return :uneven_trails }
  if not followed.all(at => 0 <= at.x <= 9600 and 900 <= at.y <= 6400) { return :off_the_floor }

  var joined = Set<List<Spot>>(), swept = Set<List<Spot>>()
  for i in 1..led.size {
    (from, to) = (followed[i - 1], followed[i])
    (was_joined, is_joined) = (are_close(from, led[i - 1]), are_close(to, led[i]))
    if hits_furniture(plan, from, to) { return :through_furniture }
    if from != to and not is_joined { return :moved_out_of_reach }
    if from != to and not was_joined and not are_close(from, led[i]) { return :chased_the_leader }
    if is_joined { joined.add([led[i], to]) }
    if is_joined and was_joined { swept.add([led[i - 1], led[i], to, from]) }
  }

  if not strokes_of(@laces).all(lace => joined.has(lace)) { return :stray_lace }
  if Set.of(strokes_of(@faces)) != swept { :wrong_faces } else { none }
}

fn flipped(path: Str) -> List<List<Spot>> {
  strokes_of(path).map(stroke => stroke.map(spot => Spot { x: 9600 - spot.x, y: spot.y }))
}

// The lighter and darker faces may swap, so those may come in any order.
pub fn are_mirror_images(these: [Paths], those: [Paths]) -> Bool {
  if these.size != those.size or these.is_empty() { return false }
  for i, this in these {
    that = those[i]
    if flipped(this.leader) != strokes_of(that.leader) { return false }
    if flipped(this.partner) != strokes_of(that.partner) { return false }
    if flipped(this.laces) != strokes_of(that.laces) { return false }
    if Set.of(flipped(this.faces)) != Set.of(strokes_of(that.faces)) { return false }
  }

  true
}

pub fn image_hits_furniture(plan: Room, line: [Paths]) -> Bool {
  for swatch in line {
    spots = spots_of(swatch.partner).map(spot => Spot { x: 9600 - spot.x, y: spot.y })
    for i in 1..spots.size {
      if hits_furniture(plan, spots[i - 1], spots[i]) { return true }
    }
  }

  false
}

fn fault_in(leader: Str, partner: Str, laces: Str, faces: Str) -> Fault? {
  Paths { leader, partner, laces, faces }.fault()
}

test fault_in {
  "M0,2000 0,2000", "M9,3000", "", ""                                    => :uneven_trails
  "M0,2000 0,2000", "M9,2500 -1,2500", "", ""                            => :off_the_floor
  "M2000,3000 2000,3000", "M1950,3550 2050,3450", "", ""                 => :through_furniture
  "M0,2000 0,2000", "M0,3000 0,3001", "", ""                             => :moved_out_of_reach
  "M0,2000 0,2000", "M0,3001 0,3000", "", ""                             => :chased_the_leader
  "M0,2000 0,1999", "M0,3000 0,3000", "M0,1999 0,3000", ""               => :stray_lace
  "M0,2000 0,1999", "M0,3000 0,3000", "", "M0,2000 0,1999 0,3000 0,3000" => :wrong_faces
  "M0,2000 0,2001", "M0,3000 0,3000", "", ""                             => :wrong_faces
  "M0,2000 0,1999", "M0,3000 0,3000", "", ""                             => none
}
