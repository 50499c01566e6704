// The ways to reshape a place.
import ./floor { Floor }
import ./grid { Block }
import ./plan { Plan, site }
import ./stroke { Stroke }

pub table Work | label: Str | hint: Str {
  add          | "Extend"   | "Drag out from the floor to extend it, or across a wall to knock through."
  wall_off     | "Wall off" | "Drag out a space with walls of its own, which no bedroom may cross."
  cut          | "Demolish" | "Drag over a corner, a pillar or a stairwell to take it out."
}

pub fn Work.done_on(self, plan: Plan, stroke: Stroke) -> Plan {
  var floor = plan.floor()
  block = stroke.block().within(site)

  // A plan numbers its spaces from 0, so none has this number yet.
  new_space = -1
  match self {
    :add => floor.lay(block, space_to_extend(floor, stroke) else new_space)
    :wall_off => floor.lay(block, new_space)
    :cut => floor.spaces.retain((square, _) => not block.has(square))
  }

  Plan(floor)
}

// The space in which the stroke began, or else one that it overlaps, or else one that it touches.
fn space_to_extend(floor: Floor, stroke: Stroke) -> Int? {
  inside = stroke.block().squares()
  for square in [stroke.from] + inside + inside.flat_map(it => it.neighbors()) {
    if floor.spaces.get(square) is some(space) { return space }
  }

  none
}

// The paper on which a place is reshaped, which has a margin to build on.
pub fn sheet_for(plan: Plan) -> Block {
  bounds = plan.bounds()
  bounds.grown(max(4, max(bounds.width, bounds.height) / 10)).within(site)
}
