// Why an outline comes back from one-foot squares as it was. A foot is less than half a meter, so
// the one-foot square under a half-meter one's middle has its own middle on that same square.
part of overlay

// Whether this is the box around the floor, and there is some floor.
spec fn hugs(box: Block, floor: Floor) -> Bool {
  (every square, _ in floor.spaces { box.covers(square) })
    and (any square, _ in floor.spaces { square.x == box.x })
    and (any square, _ in floor.spaces { square.y == box.y })
    and (any square, _ in floor.spaces { square.x == box.x + box.width - 1 })
    and (any square, _ in floor.spaces { square.y == box.y + box.height - 1 })
}

pub spec fn is_box_around(box: Block, floor: Floor) -> Bool {
  hugs(box, floor) or every square: Square { not floor.spaces.has(square) }
}

proof fn has_one_box(floor: Floor, one: Block, other: Block) {
  require hugs(one, floor), hugs(other, floor)
  claim one == other
}

// Along one side, the one-foot square that has this half-meter one's middle.
spec fn foot_under(half_meter: Int) -> Int { (2 * half_meter + 1) * 2500 / 3048 }

// Every half-meter square gets a one-foot one, even at the edges, so the box loses none of its
// sides.
proof fn keeps_its_box(there: Overlay, floor: Floor, in_feet: Floor) {
  require there.from == :half_meter, there.to == :one_foot
  require hugs(there.before, floor), there.redraws(floor, in_feet)
  require -100 <= there.after.x <= 1000, -100 <= there.after.y <= 1000
  require there.after.width <= 1000, there.after.height <= 1000
  claim hugs(there.after, in_feet)

  spec before = there.before
  spec after = there.after
  prove every square, _ in floor.spaces {
    x = after.x + foot_under(square.x - before.x)
    y = after.y + foot_under(square.y - before.y)
    (if square.x == before.x { in_feet.spaces.has(Square { x: after.x, y }) })
      and (if square.y == before.y { in_feet.spaces.has(Square { x, y: after.y }) })
      and (if square.x == before.x + before.width - 1 {
        in_feet.spaces.has(Square { x: after.x + after.width - 1, y })
      })
      and (if square.y == before.y + before.height - 1 {
        in_feet.spaces.has(Square { x, y: after.y + after.height - 1 })
      })
  }
}

proof fn squares_come_back(
  there: Overlay,
  back: Overlay,
  floor: Floor,
  in_feet: Floor,
  saved: Floor,
  again: Floor,
) {
  require there.from == :half_meter,
    there.to == :one_foot,
    back.from == :one_foot,
    back.to == :half_meter
  require back.before == there.after, back.after == there.before
  require every square, _ in floor.spaces { there.before.covers(square) }
  require there.redraws(floor, in_feet), saved.matches(in_feet), back.redraws(saved, again)
  require -100 <= there.after.x <= 1000, -100 <= there.after.y <= 1000
  require there.after.width <= 1000, there.after.height <= 1000
  claim again.matches(floor)

  spec before = there.before
  spec after = there.after
  prove every square: Square {
    if before.covers(square) {
      middle = Square {
        x: after.x + foot_under(square.x - before.x),
        y: after.y + foot_under(square.y - before.y),
      }

      again.spaces.get(square) == saved.spaces.get(middle)
        and in_feet.spaces.get(middle) == floor.spaces.get(square)
    }
  }
}

// Whether the two are the same paper or site, in half meters and in feet.
spec fn are_one_sheet(sheet: Block, in_feet: Block) -> Bool {
  (sheet == paper_of(:half_meter) and in_feet == paper_of(:one_foot))
    or (sheet == site_of(:half_meter) and in_feet == site_of(:one_foot))
}

// In either direction, an outline ends up wholly on its paper, and about a square at most from
// where it was.
pub proof fn stays_on_its_sheet(overlay: Overlay, before: Block, after: Block) {
  require overlay.from != overlay.to, before.holds(overlay.before), overlay.is_placed_on(after)
  require if overlay.to == :one_foot {
    are_one_sheet(before, after)
  } else {
    are_one_sheet(after, before)
  }

  claim after.holds(overlay.after)

  spec side = overlay.to.side
  spec most = side * 11 / 10
  claim -most < overlay.after.x * side - overlay.before.x * overlay.from.side < most
  claim -most < overlay.after.y * side - overlay.before.y * overlay.from.side < most
}

proof fn box_stays_near(there: Overlay, sheet: Block, sheet_in_feet: Block) {
  require there.from == :half_meter, there.to == :one_foot, are_one_sheet(sheet, sheet_in_feet)
  require sheet.holds(there.before), there.is_placed_on(sheet_in_feet)
  claim sheet_in_feet.holds(there.after)
  claim is_nearest(there.before.x, :half_meter, there.after.x, :one_foot)
  claim is_nearest(there.before.y, :half_meter, there.after.y, :one_foot)
}

// `saved` is the floor in feet as it's read back, when its spaces may have other numbers.
pub proof fn comes_back(
  there: Overlay,
  back: Overlay,
  sheet: Block,
  sheet_in_feet: Block,
  floor: Floor,
  in_feet: Floor,
  saved: Floor,
  again: Floor,
) {
  require there.from == :half_meter,
    there.to == :one_foot,
    back.from == :one_foot,
    back.to == :half_meter
  require are_one_sheet(sheet, sheet_in_feet),
    every square, _ in floor.spaces { sheet.covers(square) }
  require is_box_around(there.before, floor), there.is_placed_on(sheet_in_feet)
  require there.redraws(floor, in_feet), saved.matches(in_feet)
  require is_box_around(back.before, saved), back.is_placed_on(sheet), back.redraws(saved, again)
  claim again.matches(floor)

  if hugs(there.before, floor) {
    box_stays_near(there, sheet, sheet_in_feet)
    keeps_its_box(there, floor, in_feet)
    has_one_box(saved, there.after, back.before)
    squares_come_back(there, back, floor, in_feet, saved, again)
  }
}
