// The bedroom as it's seen from above. It's laid out in squares, and each item is drawn in half
// meters and stretched to the squares that it stands on.
import ../rules/bedroom { Bedroom }
import ../rules/floor { Floor }
import ../rules/furniture { Item, Piece }
import ../rules/grid { Grid, meter }
import ./paths

const wall_thickness = F64(meter / 10)

// Far away, the small details can't be seen, and hundreds of copies of them would be slow to draw.
pub view FurnishedRoom(bedroom: Bedroom, is_near: Bool = true) {
  <path class="carpet" d={paths.of_squares(bedroom.squares)}/>
  <Furniture pieces={bedroom.furniture} grid={bedroom.grid} is_near={is_near}/>
  <path
    class="room-walls"
    stroke-width={wall_thickness / F64(bedroom.grid.side)}
    d={paths.of_walls(Floor.open(bedroom.squares))}
  />
}

pub view Furniture(pieces: [Piece], grid: Grid, is_near: Bool = true) {
  for piece in pieces.sorted_by(it => Int(it.item)) {
    at = piece.placement(grid)
    (width, height) = piece.item.size_on(grid)
    (across, down) = (F64(width) / F64(piece.item.width), F64(height) / F64(piece.item.height))
    stretch = if grid == :half_meter { "" } else { " scale({across} {down})" }
    <g
      data-item={piece.item.name}
      transform="translate({at.x} {at.y}) rotate({at.turn.degrees}){stretch}"
    >
      <Body item={piece.item}/>
      if is_near { <Details item={piece.item}/> }
    </g>
  }
}

view Body(item: Item) {
  width = F64(item.width)

  match item {
    :rug => <circle cx="1.5" cy="1.5" r="1.3" fill="#7fb8a4"/>
    :bed | :big_bed => {
      <rect x=".18" y=".18" width={width - 0.36} height="3.6" rx=".18" fill="#fffaf0"/>
      <rect x=".14" y="1.25" width={width - 0.28} height="2.6" rx=".18" fill="#3f6fb5"/>
    }
    :desk => <rect x=".14" y=".14" width="1.72" height=".95" rx=".06" fill="#a56b3c"/>
    :wardrobe => <rect x=".14" y=".14" width="1.72" height=".8" rx=".05" fill="#8a5630"/>
    :books => <rect x=".14" y=".14" width="1.72" height=".62" rx=".04" fill="#6f4526"/>
    :toys => <rect x=".14" y=".14" width=".72" height=".72" rx=".08" fill="#7a5bb5"/>
    :plant => <circle cx=".5" cy=".5" r=".36" fill="#3d8048"/>
    :cat => <ellipse cx=".48" cy=".54" rx=".36" ry=".3" fill="#3a3340"/>
  }
}

view Details(item: Item) {
  match item {
    :rug => {
      <circle cx="1.5" cy="1.5" r="1.05" fill="none" stroke="#eef6ea" stroke-width=".09"/>
      <circle cx="1.5" cy="1.5" r=".72" fill="#a5d0bd"/>
    }
    :bed | :big_bed => <Bedding width={F64(item.width)}/>
    :desk => {
      <rect x=".62" y="1.12" width=".76" height=".7" rx=".26" fill="#3f6fb5"/>
      <path d="M.72 .38l.56-.06l.06 .56l-.56 .06z" fill="#fffaf0"/>
      <circle cx=".4" cy=".42" r=".15" fill="#ffe07a"/>
    }
    :wardrobe => <path d="M1 .14v.8M.86 .68v.14M1.14 .68v.14" stroke="#e6c296" stroke-width=".05"/>
    :books => {
      <path d="M.34 .24v.42M.86 .24v.36M1.38 .24v.42" stroke="#f1c453" stroke-width=".15"/>
      <path d="M.51 .24v.34M1.2 .24v.38M1.66 .24v.42" stroke="#8fc1e3" stroke-width=".15"/>
      <path d="M.69 .24v.44M1.03 .24v.42" stroke="#fffaf0" stroke-width=".14"/>
    }
    :toys => {
      <circle cx=".4" cy=".4" r=".16" fill="#ffe07a"/>
      <path d="M.5 .54l.24-.06l.06 .24l-.24 .06z" fill="#fffaf0"/>
    }
    :plant => <path
      d="M.5 .22v.56M.26 .36l.48 .28M.26 .64l.48-.28"
      stroke="#9bd27f"
      stroke-width=".11"
      stroke-linecap="round"
    />
    :cat => {
      <path d="M.5 .36v-.3l.14 .11h.12l.14-.11v.3a.2 .18 0 0 1-.4 0" fill="#3a3340"/>
      <path
        d="M.2 .64q.1 .42 .62 .2"
        fill="none"
        stroke="#3a3340"
        stroke-width=".11"
        stroke-linecap="round"
      />
      <path d="M.58 .33h.08M.74 .33h.08" stroke="#ffe07a" stroke-width=".04"/>
    }
  }
}

view Bedding(width: F64) {
  <rect x=".42" y=".38" width={width - 0.84} height=".62" rx=".22" fill="#dbe6f5"/>
  <path d="M.14 1.45h{width - 0.28}" stroke="#8fb3e3" stroke-width=".4"/>
  <path d="M.14 3.1h{width - 0.28}M.14 3.35h{width - 0.28}" stroke="#8fb3e3" stroke-width=".08"/>
}
