// The sets of colors that a picture can be drawn in.
import ./figures { Figure }

pub table Inks | title: Str | paper: Literal | leader: Literal | partner: Literal {
  brights      | "Brights"  | "#fdf8ec"      | "#27407a"       | "#d8454f"
}

// Each figure has its own tint. The ribbon between figures has the last.
pub fn Inks.tint(self, figure: Figure?) -> Literal {
  tints: [Literal; 9] = match self {
    :brights => [
      "#f0643c", "#12a5a0", "#e8438b", "#4a7fe8", "#f2ac0d", "#9460d8", "#58b040", "#c77b4e",
      "#e89a7c",
    ]
  }

  tints[figure.map(it => Int(it)) else 8]
}
