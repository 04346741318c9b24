import random
import ./figures { Figure }
import ./geometry { Coordinate }
import ./pictures { Spot, are_mirror_images, hits_furniture, image_hits_furniture, read_poster }
import ./poster
import ./ribbon { Pattern }
import ./rooms { awkward_room, picture_of, place, random_line, random_room }

// The partner takes one step, with the leader 90 cm further up the page.
fn step(from: Spot, to: Spot) -> Frozen<Ribbon> {
  columns = [from, to].map(spot => Coordinate(spot.x))
  pattern = Pattern {
    figure: none,
    leader_x: columns,
    leader_y: [from, to].map(spot => Coordinate(spot.y - 900)),
    partner_x: columns,
    partner_y: [from, to].map(spot => Coordinate(spot.y)),
  }

  Frozen.of(Ribbon.from_patterns([Frozen.of(pattern)], []) else panic("that isn't a step"))
}

// The basket is 580 by 500.
fn refusal_of_basket(x: Int, y: Int) -> Refusal? {
  var picture = Picture()
  picture.add(step(Spot { x: 4500, y: 3200 }, Spot { x: 4700, y: 3000 }))
  picture.refusal(room.usual.moving(:basket, place(x, y)))
}

test refusal_of_basket {
  0, 2000    => none
  -1, 2000   => :off_floor
  9021, 2000 => :off_floor
  5000, 899  => :off_floor
  5000, 5901 => :off_floor
  1000, 1240 => none
  1000, 1239 => :overlap
  5420, 3300 => none
  5421, 3300 => :overlap
  4700, 2800 => :on_trail
  4600, 3100 => :on_trail  // Its corner is on the line, between the two steps.
  4601, 3100 => none
  4300, 2050 => none  // It's on the leader's trail and a lace.
}

// The plant has the corner to itself, so there's no open floor there until it goes.
const fenced_plant =
  room.usual.moving(:middle_bench, place(0, 5200)).moving(:basket, place(600, 5800))

test "a piece can't be put away if the floor under it is shut in" {
  var picture = Picture()
  picture.arrange(fenced_plant)
  expect picture.arrange(fenced_plant.moving(:plant, none)) fails :shuts_off
}

test "making way for a line that's shut in puts away one more piece" {
  var kept = Picture()
  kept.arrange(fenced_plant)
  plan = kept.making_way_for([step(Spot { x: 200, y: 6000 }, Spot { x: 300, y: 6000 })]).plan
  expect Piece.all.filter(piece => plan.place_of(piece) is none) == [:basket, :plant]
}

test "a room is refused for a trail just when it's on it, and then makes way" (seed: u32) {
  var dice = random.new(seed), kept = Picture()
  plan = awkward_room(edit dice)
  kept.arrange(plan)
  for area in plan.furniture[2..] {
    corner = ([area.left, area.right][dice.below(2)], [area.top, area.bottom][dice.below(2)])
    ends = List.filled_by(2, _ => Spot {
      x: (corner.0 - 150 + dice.below(300)).clamp(0, 9600),
      y: (corner.1 - 150 + dice.below(300)).clamp(1241, 6400),
    })

    line = step(ends[0], ends[1])
    is_hit = hits_furniture(plan, ends[0], ends[1])
    bare = Picture.of(Room([none; 5]), [line]) else panic("the floor is bare")
    expect bare.refusal(plan) == if is_hit { :on_trail } else { none }

    merged = kept.making_way_for([line]).plan
    expect not hits_furniture(merged, ends[0], ends[1]) and (merged == kept.plan) == not is_hit
    expect merged.furniture.all(standing => plan.furniture.has(standing))
  }
}

fn why_not_reflected(take picture: Picture) -> NoReflection? {
  picture.reflect() catch reason { return reason }
  none
}

expect why_not_reflected(Picture()) == :no_line

// The island's top left corner is at (6000, 3200), and the washers end at (3400, 1240).
fn reflect_step(from_x: Int, from_y: Int, to_x: Int, to_y: Int) -> NoReflection? {
  why_not_reflected(picture_of([step(Spot { x: from_x, y: from_y }, Spot { x: to_x, y: to_y })]))
}

test reflect_step {
  3700, 3400, 3601, 3400 => none
  3700, 3400, 3600, 3400 => :through_furniture
  3700, 3300, 3500, 3100 => :through_furniture  // The corner is on the line, between two steps.
  3701, 3300, 3501, 3100 => none
  3000, 4200, 3100, 4200 => none  // Only the leader's trail and the laces go under the island.
  6100, 1240, 6200, 1240 => :through_furniture
  6100, 1241, 6200, 1241 => none
  0, 2000, 100, 2000     => none
  4800, 3000, 4800, 3100 => :already_there
  4700, 3000, 4900, 3000 => none  // It goes the other way.
}

// Each pair is the leader's x and the partner's.
fn length_of(figure: Figure?, pairs: [(Int, Int)]) -> Frozen<Pattern> {
  Frozen.of(Pattern {
    figure,
    leader_x: pairs.map(pair => Coordinate(pair.0)),
    leader_y: pairs.map(_ => Coordinate(2000)),
    partner_x: pairs.map(pair => Coordinate(pair.1)),
    partner_y: pairs.map(_ => Coordinate(2500)),
  })
}

fn line_of(lengths: [Frozen<Pattern>]) -> Frozen<Ribbon> {
  Frozen.of(Ribbon.from_patterns(lengths, []) else panic("that isn't a line"))
}

fn reflect_over(earlier: [Frozen<Pattern>]) -> NoReflection? {
  between = line_of([length_of(none, [(500, 500), (500, 500)])])
  newest = line_of([length_of(none, [(1000, 1100), (1200, 1300), (1400, 1500)])])
  why_not_reflected(picture_of([line_of(earlier), between, newest]))
}

test "any line with both trails counts, whatever its colors and pauses, and no other does" {
  a = (8600, 8500)
  b = (8400, 8300)
  c = (8200, 8100)
  expect reflect_over([length_of(none, [a, b, c])]) == :already_there
  expect reflect_over([length_of(:orbit, [a, b]), length_of(:sway, [b, c])]) == :already_there
  expect reflect_over([length_of(none, [a, (8400, 8500), b, c])]) == :already_there
  expect reflect_over([length_of(none, [a, b])]) == none
  expect reflect_over([length_of(none, [a, b, (8201, 8100)])]) == none
  expect reflect_over([length_of(none, [a, b, (8200, 8101)])]) == none
}

test "a line's exact mirror image is saved, once, unless it would hit the furniture" (seed: u32) {
  var dice = random.new(seed)
  plan = random_room(edit dice)
  var picture = picture_of([random_line(edit dice, plan)], plan: plan)
  line = read_poster(poster.draw(picture, :brights))
  if image_hits_furniture(plan, line) {
    expect picture.reflect() fails :through_furniture
    return
  }

  if are_mirror_images(line, line) { return }  // reflect_step has a line that's its own image.
  picture.reflect()
  saved = read_poster(poster.draw(picture, :brights))
  expect saved[..line.size] == line and are_mirror_images(line, saved[line.size..])
  expect saved.all(swatch => swatch.fault(plan: plan) == none)
  [first, second] = picture.lines else panic("there should be two lines")
  expect second.dry.map(swatch => swatch.figure) == first.dry.map(swatch => swatch.figure)
  expect second.figures == first.figures
  expect picture.reflect() fails :already_there
}
