// The copies melt into loose squares, which pour to the bottom of the floor.
import ../rules/bedroom { Bedroom }
import ../rules/grid { Square }
import ../rules/melt { Melt, every_other_room }
import ../rules/packing { Packing }
import ../rules/verdict { wasted_count }
import ./frame { Frame }
import ./packed { PackedRooms }
import ./paths
import ./pouring { Pouring }

// These are seconds into the melt. The settled picture fades in just before the end (melted.css).
const rooms_are_gone = 0.6
const melt_is_over = 2.9

// The copies, whole or melted.
pub view Copies(packing: Frozen<Packing>, bedroom: Bedroom, is_melted: Bool, is_zoomed_in: Bool) {
  var seconds = 0.0

  task keep_time {
    restart on is_melted

    @seconds = 0.0
    if not is_melted { return }
    if Window.matches_media("(prefers-reduced-motion: reduce)") { @seconds = melt_is_over }
    start = await Window.next_frame()
    while @seconds < melt_is_over {
      now = await Window.next_frame()
      @seconds = (now - start) / 1000.0
    }
  }

  if is_melted {
    if @seconds < melt_is_over {
      <Pouring packing={packing} seconds={max(0.0, @seconds - rooms_are_gone)}/>
    }
    <Settled packing={packing}/>
  }
  if @seconds < rooms_are_gone {
    <g opacity={1.0 - @seconds / rooms_are_gone}>
      <PackedRooms
        packing={packing}
        bedroom={bedroom}
        flies_in={not is_melted}
        is_zoomed_in={is_zoomed_in}
      />
    </g>
  }
}

view Settled(packing: Frozen<Packing>) {
  melted = Melt(packing.value)

  <g class="settled">
    <Layer class="pool" squares={melted.pool} room_area={packing.room.area()}/>
    <Layer class="spare" squares={melted.spare} room_area={packing.room.area()}/>
    <path class="grout" clip-path="url(#floor)" d={paths.of_grid(packing.floor.bounds(), 1)}/>
  </g>
}

view Layer(squares: [Square], room_area: Int, ...g) {
  <g ...>
    <path class="squares" d={paths.of_squares(squares)}/>
    <path class="shaded" d={paths.of_squares(every_other_room(squares, room_area))}/>
  </g>
}

pub view MeltedLabels(packing: Frozen<Packing>, frame: Frame) {
  melted = Melt(packing.value)

  <g class="settled">
    <Caption squares={melted.pool} frame={frame} text="{packing.copies.size.with_commas()} packed"/>
    <Caption squares={melted.spare} frame={frame} text="{wasted_count(packing.value)} wasted"/>
  </g>
}

// It goes in the middle of the layer's middle row.
view Caption(squares: [Square], frame: Frame, text: Str) {
  middle = squares.get(squares.size / 2) else return
  row = squares.filter(square => square.y == middle.y)
  (x, y) = (frame.x(row[row.size / 2].x), frame.y(middle.y) + frame.scale / 2.0)
  ems = 0.5 * F64(text.size) + 1.2

  <g class="caption" transform="translate({x} {y})">
    <rect x="{-ems / 2.0}em" y="-0.8em" width="{ems}em" height="1.6em" rx="0.8em"/>
    <text>{text}</text>
  </g>
}
