// The copies melt into loose squares, which pour to the bottom of the floor.
import ../rules/bedroom { Bedroom }
import ../rules/grid { Square }
import ../rules/melt { Grain, Melt, every_other_room, grains }
import ../rules/packing { Packing }
import ../rules/verdict { wasted_count }
import ./frame { Frame }
import ./packed { PackedRooms }
import ./paths

// The animations in melted.css are over by then.
const pouring_time = 3s
const most_grains = 2400

pub view MeltedSquares(packing: Frozen<Packing>, bedroom: Bedroom) {
  var is_pouring = true
  live melt = Melt(packing.value)

  task pour {
    await sleep(pouring_time)
    @is_pouring = false
  }

  if @is_pouring {
    stride = max(1, packing.floor.area().ceil_div(most_grains))
    <g class="pouring">
      <Grains class="spare" all={grains(packing.leftover, @melt.spare)} stride={stride}/>
      <Grains class="pool" all={grains(packing.covered, @melt.pool)} stride={stride}/>
      <g class="dissolving"><PackedRooms packing={packing} bedroom={bedroom} flies_in={false}/></g>
    </g>
  }
  <g class="settled">
    <Layer class="pool" squares={@melt.pool} room_area={packing.room.area()}/>
    <Layer class="spare" squares={@melt.spare} room_area={packing.room.area()}/>
    <path class="grout" clip-path="url(#floor)" d={paths.of_grid(packing.floor.bounds(), 1)}/>
  </g>
}

// A big floor has too many squares to move one by one, so there a grain stands for `stride` of
// them. The remainders only scatter the grains and their timing, so that they don't fall in ranks.
view Grains(all: [Grain], stride: Int, ...g) {
  side = 0.88 * F64(stride).sqrt()
  <g ...>
    for number in 0..all.size / stride {
      grain = all[number * stride + number * 37 % stride]
      delay = 0.6 + 0.7 * F64(number * stride) / F64(all.size) + 0.02 * F64(number * 5 % 13)
      <rect
        class="grain"
        x={grain.to.x}
        y={grain.to.y}
        width={side}
        height={side}
        style.--from="{grain.from.x - grain.to.x}px, {grain.from.y - grain.to.y}px"
        style.animation-delay="{delay.round_to(2)}s"
      />
    }
  </g>
}

view Layer(squares: [Square], room_area: Int, ...g) {
  <g ...>
    <path class="squares" d={paths.of_squares(squares)}/>
    <path class="shaded" d={paths.of_squares(every_other_room(squares, room_area))}/>
  </g>
}

pub view MeltedLabels(packing: Frozen<Packing>, frame: Frame) {
  melted = Melt(packing.value)

  <g class="settled">
    <Caption squares={melted.pool} frame={frame} text="{packing.copies.size.with_commas()} packed"/>
    <Caption squares={melted.spare} frame={frame} text="{wasted_count(packing.value)} wasted"/>
  </g>
}

// It goes in the middle of the layer's middle row.
view Caption(squares: [Square], frame: Frame, text: Str) {
  middle = squares.get(squares.size / 2) else return
  row = squares.filter(square => square.y == middle.y)
  (x, y) = (frame.x(row[row.size / 2].x), frame.y(middle.y) + frame.scale / 2.0)
  ems = 0.5 * F64(text.size) + 1.2

  <g class="caption" transform="translate({x} {y})">
    <rect x="{-ems / 2.0}em" y="-0.8em" width="{ems}em" height="1.6em" rx="0.8em"/>
    <text>{text}</text>
  </g>
}
