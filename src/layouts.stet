// A layout: the stalls, and the ground that's kept open for driving to them.
import ./geometry { Axis, Rect, Span }

// The axis that a side faces along, and whether it faces that axis's high end.
pub table Side | axis: Axis | is_high: Bool {
  north        | :y         | true
  south        | :y         | false
  east         | :x         | true
  west         | :x         | false
}

pub fn Side.facing(axis: Axis, is_high: Bool) -> Side {
  Side.all.first_where(side => side.axis == axis and side.is_high == is_high)
    else panic("the table has every side")
}

// `front` is the open side, which cars drive in by.
pub data Stall { area: Rect, front: Side, is_accessible: Bool = false }

// The stall's front, as a rectangle with no depth.
pub fn Stall.front_line(self) -> Rect {
  depth = @area.on(@front.axis)
  at = if @front.is_high { depth.high } else { depth.low }
  Rect.oriented(@front.axis, Span { low: at, high: at }, @area.on(@front.axis.other()))
}

// Ground in a row that's kept free for turning around.
pub data TurningBay { area: Rect, front: Side }

// A row aisle runs between rows of stalls, a driveway leads in from an entrance, and a cross aisle
// joins those up.
pub type AisleKind = row | cross | driveway

pub data Aisle { area: Rect, kind: AisleKind }

// The ground between an entrance, by its index in the lot, and the square end of a driveway that
// runs along `axis`. It has no depth on an edge that's square to that. On a slanted one, a corner
// of it is in the street.
pub data Apron { entrance: Size, axis: Axis, area: Rect }

// The aisles are in driving order: each starts at an apron, or joins an earlier one.
pub data Layout {
  stalls: List<Stall>,
  aisles: List<Aisle>,
  aprons: List<Apron>,
  turning_bays: List<TurningBay> = [],
}

pub fn Layout.accessible_count(self) -> Int { @stalls.count(stall => stall.is_accessible) }
