// A kept picture may open after the person has begun. This rewrites what they've done, as if the
// kept lines had been drawn first and its room had been there all along.
import extra/undo { History }
import ./easel { Picture }
import ./ribbon { Ribbon }

type Lines = List<Frozen<Ribbon>>

pub fn lay_beneath(kept: Picture, edit picture: Picture, edit history: History<Picture>) {
  // Each step that can be undone or redone gets the kept lines under its own.
  undone = lines_at_each(history, picture, :undo).map(lines => kept.lines + lines)
  redone = lines_at_each(history, picture, :redo).map(lines => kept.lines + lines)

  // Undo then goes on into the kept lines, and takes back one at a time.
  size = kept.lines.size
  peeled = List.filled_by(min(size, history.max_steps), i => kept.lines[..size - 1 - i].list())

  picture = kept.making_way_for(kept.lines + picture.lines)
  rebuild(edit history, edit picture, versions(picture, undone + peeled), versions(picture, redone))
}

type Direction = undo | redo

// The lines after each step in one direction, nearest first. A History can only be read by walking
// through it, so this walks a copy.
fn lines_at_each(history: History<Picture>, start: Picture, direction: Direction) -> List<Lines> {
  var walked = copy history, picture = copy start, found = List<Lines>()
  while if direction == :undo { walked.undo(edit picture) } else { walked.redo(edit picture) } {
    found.push(picture.lines)
  }

  found
}

// What a picture becomes as it's given each set of lines in turn. The kept room wins, so a step
// that only arranged the room is left out.
fn versions(start: Picture, steps: [Lines]) -> List<Picture> {
  var found = List<Picture>()
  for lines in steps {
    latest = found.last() else start
    if lines != latest.lines { found.push(latest.making_way_for(lines)) }
  }

  found
}

// Gives the picture a past and a future, each with its nearest step first.
fn rebuild(
  edit history: History<Picture>,
  edit picture: Picture,
  take past: List<Picture>,
  take future: List<Picture>,
) {
  history.clear()
  for version in reverse past { history.record(version) }

  // A step can only be redone once it has been taken and undone.
  for version in future { history.record(replace(edit picture, version)) }

  for _ in future { history.undo(edit picture) }
}
