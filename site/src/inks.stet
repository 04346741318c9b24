// The sets of colors that a picture can be drawn in.
import ./figures { Figure }

pub table Inks | title: Str  | paper: Literal | leader: Literal | partner: Literal {
  brights      | "Brights"   | "#fdf8ec"      | "#27407a"       | "#d8454f"
  denim        | "Denim"     | "#f6f8f9"      | "#16305c"       | "#b9701c"
  delicates    | "Delicates" | "#fff5f2"      | "#6b3560"       | "#3f8676"
  darks        | "Darks"     | "#131c33"      | "#8fd8ff"       | "#ffa9c9"
}

// Each figure has its own tint, in the order of Figure. The ribbon between figures has the last.
pub fn Inks.tint(self, figure: Figure?) -> Literal {
  tints: [Literal; 9] = match self {
    :brights => [
      "#f0643c", "#12a5a0", "#e8438b", "#4a7fe8", "#f2ac0d", "#9460d8", "#58b040", "#c77b4e",
      "#e89a7c",
    ]
    :denim => [
      "#2f62b5", "#2c9bc4", "#dd9a2b", "#4a4fa8", "#c2622f", "#6a9be0", "#3d7f8f", "#73819c",
      "#94aed1",
    ]
    :delicates => [
      "#ee8f7c", "#72b9a2", "#e46c9f", "#9c92dc", "#e5b25d", "#c583c9", "#a3bd6c", "#7fb1d6",
      "#dfa9b4",
    ]
    :darks => [
      "#ff8a5c", "#2fe3c8", "#ff5fb0", "#5fa2ff", "#ffd54a", "#b384ff", "#9bea5b", "#e8b184",
      "#8d9fd0",
    ]
  }

  tints[figure.map(it => Int(it)) else Figure.all.size]
}
