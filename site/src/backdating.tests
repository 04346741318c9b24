import ./lockers { dot, dots }
import ./room

test "Undo and Redo go through the same lines as before, with the kept ones beneath" {
  var picture = Picture(), history = History<Picture>.new()
  history.change(edit picture, it => it.add(dot(3)))
  history.change(edit picture, it => it.arrange(room.usual.moving(:plant, none)))
  for number in [4, 5, 6] { history.change(edit picture, it => it.add(dot(number))) }

  for _ in 0..2 { history.undo(edit picture) }

  lay_beneath(dots([1, 2]), edit picture, edit history)
  expect picture == dots([1, 2, 3, 4])
  for _ in 0..2 { history.redo(edit picture) }

  expect not history.can_redo()
  for size in reverse 0..=6 {
    expect picture == dots([1, 2, 3, 4, 5, 6][..size])
    expect history.undo(edit picture) == (size > 0)
  }
}
