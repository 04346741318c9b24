import math { tau }
import random

// One beat of drawing, with the partner on the right.
fn figure_for(position: fn(F64) -> Vector, side: Side = :right) -> Figure {
  reading = read_trail(List.filled_by(32, tick => position(F64(tick)).point()), side)
  choose(reading.pace, reading.curve)
}

test "a straight line is read by its speed" {
  expect figure_for(_ => Vector {}) == :twirl
  expect figure_for(t => Vector { x: 12.0 * t }) == :orbit
  expect figure_for(t => Vector { y: -50.0 * t }) == :side_step
  expect figure_for(t => Vector { x: 100.0 * t, y: 100.0 * t }) == :promenade
}

test "a bend is read by which side the partner is on" {
  expect figure_for(t => Vector.polar(1200.0, 0.04 * t)) == :under_arm
  expect figure_for(t => Vector.polar(1200.0, -0.04 * t)) == :swing_out
  expect figure_for(t => Vector.polar(1200.0, 0.04 * t), side: :left) == :swing_out
}

test "a wiggle is mirrored, and a small loop is circled" {
  expect figure_for(t => Vector { x: 30.0 * t, y: 200.0 * (t / 4.0).sin() }) == :mirror
  expect figure_for(t => Vector.polar(300.0, 0.15 * t)) == :orbit
}

test "a wiggle on the spot is mirrored too" {
  expect figure_for(t => Vector { x: 300.0 * (t / 2.5).sin() }) == :mirror
  expect figure_for(t => Vector.polar(400.0 * (t / 2.5).sin(), 0.6)) == :mirror
}

// Both are quick enough to turn back twice within the beat.
fn check_wiggle_and_loop(seed: u32, drift: u8) {
  var dice = random.new(seed)
  (size, period) = (200.0 + 700.0 * dice.float(), 10.0 + 12.0 * dice.float())
  (facing, phase) = (tau * dice.float(), tau * dice.float())
  (across, along) = (Vector.polar(1.0, facing), Vector.polar(1.0, facing + tau / 4.0))
  wiggle = figure_for(
    t => across * (size * (phase + tau * t / period).sin()) + along * (F64(drift) / 8.0 * t)
  )
  expect wiggle == :mirror

  // A loop may go either way round, and be half as wide as it's long.
  width = each(-size, size) * (0.5 + 0.5 * dice.float())
  small_loop = figure_for(t => {
    angle = phase + tau * t / period
    across * (size * angle.sin()) + along * (width * angle.cos())
  })

  expect small_loop == :orbit
}

test "any wiggle is mirrored, and any small loop is circled" (seed: u32, drift: u8) {
  check_wiggle_and_loop(seed, drift)
}

test "a wiggle that bends by nearly half a turn isn't a loop" { check_wiggle_and_loop(0, 89) }

test "a trembling hand is still" {
  expect figure_for(t => Vector.polar(25.0, 2.0 * t)) == :twirl
}

test "a line that's a pixel or two off straight isn't a wiggle" {
  expect figure_for(t => Vector { x: 80.0 * t, y: 12.0 * (2.0 * t).sin() }) == :side_step
}

expect read_trail([], :left) == Reading { pace: :still, curve: :straight }
