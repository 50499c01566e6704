// The ways to reshape a place.
import ./floor { Floor }
import ./grid { Block, Grid, Square, meter }
import ./plan { Plan, site_of }
import ./stroke { Stroke }

pub table Work | label: Str | hint: Str {
  add          | "Extend"   | "Drag out from the floor to extend it, or across a wall to push it back."
  wall_off     | "Wall off" | "Drag out a space with walls of its own, which no bedroom may cross."
  cut          | "Demolish" | "Drag over a corner, a pillar or a stairwell to take it out."
}

pub fn Work.done_on(self, plan: Plan, stroke: Stroke, grid: Grid) -> Plan {
  claim result.describes(@rebuilt(plan.floor(), stroke, grid))

  Plan(@rebuilt(plan.floor(), stroke, grid))
}

spec fn is_worked_on(square: Square, stroke: Stroke, grid: Grid) -> Bool {
  stroke.spans(square) and site_of(grid).covers(square)
}

fn Work.rebuilt(self, take floor: Floor, stroke: Stroke, grid: Grid) -> Floor {
  // Nothing changes outside the stroke. Inside it, all is demolished, or all is floor with no wall.
  claim every square: Square {
    if is_worked_on(square, stroke, grid) {
      result.spaces.has(square) == (self != :cut)
    } else {
      result.spaces.get(square) == (old floor).spaces.get(square)
    }
  }

  claim every a: Square {
    every b: Square {
      if is_worked_on(a, stroke, grid) and is_worked_on(b, stroke, grid) {
        result.spaces.get(a) == result.spaces.get(b)
      }
    }
  }

  // What's walled off has walls all round, and an extension opens into the space where it began.
  claim every inside: Square {
    every outside: Square {
      if self == :wall_off
          and is_worked_on(inside, stroke, grid)
          and not is_worked_on(outside, stroke, grid) {
        result.spaces.get(inside) != result.spaces.get(outside)
      }
    }
  }

  claim every square: Square {
    if self == :add and is_worked_on(square, stroke, grid) and (old floor).spaces.has(stroke.from) {
      result.spaces.get(square) == (old floor).spaces.get(stroke.from)
    }
  }

  block = stroke.block().within(site_of(grid))
  new_space = (floor.spaces.values().max() else 0) + 1
  match self {
    :add => floor.lay(block, space_to_extend(floor, stroke) else new_space)
    :wall_off => floor.lay(block, new_space)
    :cut => floor.spaces.retain((square, _) => not block.has(square))
  }

  floor
}

// The space in which the stroke began, or else one that it overlaps, or else one that it touches.
fn space_to_extend(floor: Floor, stroke: Stroke) -> Int? {
  claim if floor.spaces.has(stroke.from) { result == floor.spaces.get(stroke.from) }

  inside = stroke.block().squares()
  for square in [stroke.from] + inside + inside.flat_map(it => it.neighbors()) {
    if floor.spaces.get(square) is some(space) { return space }
  }

  none
}

// The paper on which a place is reshaped, which has a margin to build on.
pub fn sheet_for(plan: Plan, grid: Grid) -> Block {
  bounds = plan.bounds()
  margin = max(grid.squares_in(2 * meter), max(bounds.width, bounds.height) / 10)
  bounds.grown(margin).within(site_of(grid))
}
