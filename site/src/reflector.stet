// Reflecting the newest line, and why that added nothing.
import ./easel { NoReflection }
import ./inkwell
import ./studio

pub var refused: NoReflection? = none

pub fn reflect() {
  studio.reflect() catch reason { explain(reason) }
}

// Reflect may have just finished a line, so only a later change counts.
action explain(reason: NoReflection) {
  restart if running

  @refused = reason
  (picture, colors) = (studio.picture, inkwell.chosen)
  await until studio.is_drawing or studio.picture != picture or inkwell.chosen != colors
  @refused = none
}
