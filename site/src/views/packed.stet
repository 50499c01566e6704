// Furnished copies of the bedroom, which fly in to their places.
import ../rules/bedroom { Bedroom }
import ../rules/grid { Block }
import ../rules/packing { Packing }
import ../rules/placement { Placement }
import ./frame { Frame }
import ./furnished { FurnishedRoom }
import ./paths

// Past these counts, fine details and then the flight itself are too slow to draw.
const most_in_detail = 150
const most_that_fly = 1200

pub view PackedRooms(
  packing: Frozen<Packing>,
  bedroom: Bedroom,
  flies_in: Bool,
  is_zoomed_in: Bool,
) {
  live count = packing.copies.size
  live bounds = packing.floor.bounds()
  live seconds_apart = min(0.16, 2.2 / F64(max(@count, 1)))

  <Original
    bedroom={bedroom}
    is_near={@count <= if is_zoomed_in { most_that_fly } else { most_in_detail }}
  />
  <Hatching spacing={7.0 / Frame(@bounds).scale}/>
  <path
    class="leftover"
    fill="url(#hatching)"
    d={paths.of_squares(packing.leftover)}
    style.animation-delay="{@seconds_apart * F64(@count) + 0.5}s"
  />

  // They set out from the left, which is where the sketch is.
  <g
    class.flying={flies_in and @count <= most_that_fly}
    style.--from-x="{@bounds.x - max(@bounds.width / 4, @bounds.height)}px"
    style.--from-y="{@bounds.y + @bounds.height / 3}px"
  >
    for index, at in packing.copies key "{at.x} {at.y} {at.turn.name}" {
      <RoomCopy at={at} delay={@seconds_apart * F64(index)}/>
    }
  </g>
}

// A single copy, to give a sense of scale.
pub view OneRoom(packing: Frozen<Packing>, bedroom: Bedroom) {
  bounds = packing.floor.bounds()
  central = packing.copies.min_by(at => Block(at.x, at.y, 0, 0).distance_to(bounds)) else return

  <Original bedroom={bedroom} is_near={true}/>
  <RoomCopy at={central}/>
}

// This draws nothing itself. It's what each copy shows, with its corner at the origin as a Room's
// is.
view Original(bedroom: Bedroom, is_near: Bool) {
  <defs>
    <g id="bedroom" transform="translate({-bedroom.bounds().x} {-bedroom.bounds().y})">
      <FurnishedRoom bedroom={bedroom} is_near={is_near}/>
    </g>
  </defs>
}

view RoomCopy(at: Placement, delay: F64 = 0.0) {
  <use
    class="copy"
    href="#bedroom"
    style.transform="translate({at.x}px, {at.y}px) rotate({at.turn.degrees}deg)"
    style.animation-delay="{delay.round_to(2)}s"
  />
}

view Hatching(spacing: F64) {
  <pattern
    id="hatching"
    width="1"
    height="1"
    patternUnits="userSpaceOnUse"
    patternTransform="rotate(45) scale({spacing})"
  >
    <rect class="hatch-gap" width="1" height="1"/>
    <rect class="hatch-line" width=".4" height="1"/>
  </pattern>
}
