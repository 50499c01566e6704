// Loose squares on their way from where they were packed to where they settle. They're drawn as two
// paths, since thousands of animated elements ran at under ten frames a second.
import ../rules/melt { Grain, Melt, grains }
import ../rules/packing { Packing }

const most_grains = 3000

pub view Pouring(packing: Frozen<Packing>, seconds: F64) {
  // A big floor has too many squares to move one by one, so there a grain stands for several.
  live stride = max(1, packing.floor.area().ceil_div(most_grains))
  live melted = Melt(packing.value)
  live rising = one_in(@stride, grains(packing.leftover, @melted.spare))
  live sinking = one_in(@stride, grains(packing.covered, @melted.pool))
  live side = (0.88 * F64(@stride).sqrt()).round_to(2)

  <g class="pouring" clip-path="url(#floor)">
    <path class="sinking" style.fill="var(--room)" d={path_at(seconds, @sinking, @side)}/>
    <path class="rising" style.fill="var(--waste)" d={path_at(seconds, @rising, @side)}/>
  </g>
}

// The choice within each stride is scattered, so that the grains don't fall in ranks.
fn one_in(stride: Int, all: [Grain]) -> List<Grain> {
  List.filled_by(all.size / stride, number => all[number * stride + number * 37 % stride])
}

fn path_at(seconds: F64, moving: [Grain], side: F64) -> Text {
  var path = ""
  for number, grain in moving {
    along = progress(seconds, number, moving.size)
    x = F64(grain.from.x) + F64(grain.to.x - grain.from.x) * along + (1.0 - side) / 2.0
    y = F64(grain.from.y) + F64(grain.to.y - grain.from.y) * along + (1.0 - side) / 2.0
    path.add("M{x.round_to(2)} {y.round_to(2)}h{side}v{side}h-{side}z")
  }

  path
}

// How far a grain has got, from 0 to 1. The lowest set out first, a little out of step.
fn progress(seconds: F64, number: Int, count: Int) -> F64 {
  start = 0.7 * F64(number) / F64(count) + 0.02 * F64(number * 5 % 13)
  elapsed = ((seconds - start) / 0.8).clamp(0.0, 1.0)
  elapsed * elapsed * (3.0 - 2.0 * elapsed)
}
