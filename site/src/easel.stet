// A picture is some lines and the room that they're in. Only this module can change either.
import ./geometry { Area }
import ./ribbon { Ribbon }
import ./room { Piece, Room }
import ./wayfinding

pub type Refusal = off_floor | overlap | on_trail | shuts_off
pub type NoReflection = no_line | already_there | through_furniture

pub type Picture { pub readonly plan: Frozen<Room>, pub readonly lines: List<Frozen<Ribbon>> = [] }
  // No furniture is on the partner's trail.
  claim every line in @lines {
    every area in @plan.furniture { not line.crosses(area) }
  }
  claim @plan.is_on_floor() and not @plan.has_overlap()

pub fn Picture.new() -> Picture { Picture { plan: Frozen.of(room.usual) } }

// This is none if the furniture couldn't be put there.
pub fn Picture.of(plan: Room, lines: [Frozen<Ribbon>]) -> Picture? {
  if Picture().refusal(plan) is not none or plan.furniture.any(area => covers(area, lines)) {
    return none
  }

  Picture { plan: Frozen.of(plan), lines }
}

fn covers(area: Area, lines: [Frozen<Ribbon>]) -> Bool { lines.any(line => line.crosses(area)) }

// Why the room can't be changed to this one. Only the pieces that move can be on the trail.
pub fn Picture.refusal(self, plan: Room) -> Refusal? {
  spec is_tidy = plan.is_on_floor() and not plan.has_overlap()
  claim (result == :on_trail)
    == (is_tidy and any line in @lines {
      any area in plan.furniture { line.crosses(area) }
    })

  if not plan.is_on_floor() { return :off_floor }
  if plan.has_overlap() { return :overlap }
  if plan.furniture.any(area => not @plan.furniture.has(area) and covers(area, @lines)) {
    return :on_trail
  }

  if wayfinding.shuts_off_floor(plan) { :shuts_off } else { none }
}

pub fn Picture.arrange(edit self, plan: Room) {
  claim @lines == old @lines
  claim if fails { identical(self, old self) } else { @plan.places == plan.places }

  if @refusal(plan) is some(reason) { fail reason }
  @plan = Frozen.of(plan)
}

pub fn Picture.add(edit self, take line: Frozen<Ribbon>) {
  require @plan.furniture.all(area => not line.crosses(area))
  claim @lines == old @lines + [line] and @plan == old @plan

  @lines.push(line)
}

// Adds the newest line's mirror image. The room isn't symmetric, so furniture may be in its way.
pub fn Picture.reflect(edit self) {
  spec size = (old @lines).size
  claim if fails { identical(self, old self) }
  claim if succeeds {
    @lines.size == size + 1 and @lines[size].mirrors(@lines[size - 1])
  }

  claim @lines[..size] == old @lines and @plan == old @plan

  // It's refused just when there's no line, or the mirror image is there already or is blocked.
  claim if size == 0 { fails }
  claim if size > 0 and (old @lines)[size - 1].reflection() returns mirrored {
    fails == (old self).has_no_place_for(mirrored)
  }

  newest = @lines.last() else fail NoReflection.no_line
  image = newest.reflection()
  trails = image.trails()
  if @lines.any(line => line.trails() == trails) { fail NoReflection.already_there }
  if @plan.furniture.any(area => image.crosses(area)) { fail NoReflection.through_furniture }
  @add(Frozen.of(image))
}

spec fn Picture.has_no_place_for(self, image: Ribbon) -> Bool {
  is_there = any line in @lines { line.trails() == image.trails() }
  is_there or any area in @plan.furniture { image.crosses(area) }
}

pub fn Picture.mop(edit self) { @lines.clear() }

// How many lines the two have in common, before the first that differs.
pub fn Picture.lines_shared_with(self, lines: [Frozen<Ribbon>]) -> Int {
  var shared = 0
  while shared < min(lines.size, @lines.size) and lines[shared] == @lines[shared] { shared += 1 }

  shared
}

// Gives the picture lines that may have been drawn in another room, and puts away what's on them.
pub fn Picture.making_way_for(self, lines: [Frozen<Ribbon>]) -> Picture {
  claim result.lines == lines

  shared = @lines_shared_with(lines)
  var plan = Room(@plan.places)
  for piece in Piece.all {
    place = @plan.place_of(piece) else continue
    if covers(piece.area_at(place), lines[shared..]) { plan = plan.moving(piece, none) }
  }

  var picture = Picture { plan: @plan, lines: @lines[..shared] }
  picture.arrange(opened_up(plan)) catch _ { panic("a room with fewer pieces was refused") }
  for line in lines[shared..] { picture.add(line) }

  picture
}

// The floor under a piece that's been put away may be shut in, and then others have to go too.
fn opened_up(plan: Room) -> Room {
  if not wayfinding.shuts_off_floor(plan) { return plan }
  var open = Room([none; 5])
  for piece in Piece.all {
    fuller = open.moving(piece, plan.place_of(piece))
    if not wayfinding.shuts_off_floor(fuller) { open = fuller }
  }

  open
}
