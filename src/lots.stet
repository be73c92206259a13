// What the office gives us: the lot's shapes and dimensions, read from a lot file and checked.
import json { Json }
import ./geometry { Axis, Circle, Point, Polygon, Rect, Segment, Shape, Span }
import ./rules
import ./spots { squared }

// These keep every product of two distances well within an Int. The limit is 1,000 km.
type Coordinate = Int where -100_000_000 <= it <= 100_000_000
pub type Length = Int where 1 <= it <= 100_000_000
pub type Distance = Int where 0 <= it <= 100_000_000

pub type GroupSize = Int where 1 <= it <= 100

// How far a gatepost may be from the boundary. Few points on a slanted edge are whole centimeters.
const post_tolerance = 5

// These keep sizes in meters, or a vast lot, from using up the machine's memory.
const min_size = 50
const max_stall_areas = 50_000

pub data Lot {
  boundary: Polygon,
  obstacles: List<Obstacle>,
  entrances: List<Entrance>,
  stall_width: Length,
  stall_depth: Length,
  aisle_width: Length,
  accessible: AccessibleRequest?,
  step: Length,
  circulation: Circulation?,
  min_group: GroupSize,
}

pub data Obstacle { name: Text, shape: Shape }

// An opening in an edge of the boundary. The gateposts are at opposite corners of `posts`.
pub data Entrance { name: Text, edge: Segment, posts: Rect }

pub data AccessibleRequest { count: Size, width: Length, doorway: Point, max_distance: Length? }

pub data Circulation { join_entrances: Bool = false, max_dead_end: Distance? = none }

pub fn Lot.accessible_wanted(self) -> Int {
  if @accessible is some(request) { request.count } else { 0 }
}

pub fn Lot.joins_entrances(self) -> Bool { @circulation?.join_entrances else false }

pub fn Lot.without_joining(self) -> Lot {
  Lot {
    ..self,
    circulation: @circulation.map(given => Circulation { ..given, join_entrances: false }),
  }
}

pub fn Lot.without_min_group(self) -> Lot { Lot { ..self, min_group: 1 } }

// The axes that cars can drive in along, beginning with the one that's closer to square with the
// edge. The other would only hug the fence, unless the edge is well slanted.
pub fn Entrance.axes(self) -> List<Axis> {
  long = @edge.longer_axis()
  is_slanted = 3 * @edge.on(long.other()).length() >= @edge.on(long).length()
  if is_slanted { [long.other(), long] } else { [long.other()] }
}

// The stretch between the gateposts, as a car that's driving along the axis sees it.
pub fn Entrance.gap(self, axis: Axis) -> Span { @posts.on(axis.other()) }

// Whether cars drive in toward the axis's high end.
pub fn Entrance.leads_up(self, axis: Axis) -> Bool { @edge.left_is_high(axis) }

// The end of the gap whose gatepost a car passes last, on a slanted edge.
pub fn Entrance.inner_post(self, axis: Axis) -> Int {
  if @edge.is_rising() == @leads_up(axis) { @gap(axis).high } else { @gap(axis).low }
}

type Pair = (Coordinate, Coordinate)

data LotFile {
  boundary: List<Pair>,
  obstacles: List<ObstacleEntry> = [],
  entrances: List<EntranceEntry>,
  stall_width: Length,
  stall_depth: Length,
  aisle_width: Length,
  accessible: AccessibleEntry?,
  step: Length = 50,
  circulation: Circulation?,
  min_group: GroupSize = 1,
}

data ObstacleEntry { name: Text, center: Pair?, radius: Length?, corners: List<Pair>? }
data EntranceEntry { name: Text, from: Pair, to: Pair }
data AccessibleEntry { count: Size, width: Length, doorway: Pair, max_distance: Length? }

LotFile is Json

pub data InvalidLot { message: Text }

fn invalid(path: Str, problem: Str) -> InvalidLot {
  InvalidLot { message: "\"{path}\": {problem}" }
}

pub fn parse(source: [u8]) -> Lot {
  claim if succeeds { rules.is_within_limits(result) }

  file = json.decode_strict<LotFile>(source) catch e { fail InvalidLot { message: "{e}" } }
  boundary = read_outline("boundary", file.boundary)

  var obstacles = List<Obstacle>()
  for i, entry in file.obstacles { obstacles.push(read_obstacle("obstacles[{i}]", entry)) }

  if file.entrances.is_empty() { fail invalid("entrances", "the lot needs an entrance") }
  var entrances = List<Entrance>()
  for i, entry in file.entrances {
    entrances.push(read_entrance("entrances[{i}]", entry, boundary, file.aisle_width))
  }

  if file.accessible is some(entry) and entry.width <= file.stall_width {
    fail invalid("accessible.width", "must be more than stall_width")
  }

  lot = Lot {
    boundary,
    obstacles,
    entrances,
    stall_width: file.stall_width,
    stall_depth: file.stall_depth,
    aisle_width: file.aisle_width,
    accessible: file.accessible.map(entry => AccessibleRequest {
      count: entry.count,
      width: entry.width,
      doorway: point(entry.doorway),
      max_distance: entry.max_distance,
    }),
    step: file.step,
    circulation: file.circulation,
    min_group: file.min_group,
  }

  check_limits(lot)
  lot
}

fn check_limits(lot: Lot) {
  claim succeeds == rules.is_within_limits(lot)

  check_size("stall_width", lot.stall_width)
  check_size("stall_depth", lot.stall_depth)
  check_size("aisle_width", lot.aisle_width)

  Rect { x, y } = lot.boundary.bounds
  limit = i128(max_stall_areas) * lot.stall_width * lot.stall_depth
  if i128(x.length()) * y.length() > limit {
    fail invalid(
      "boundary",
      "spans {x.length()} by {y.length()} cm, but the limit is {max_stall_areas.with_commas()} "
        + "times a stall's area, or {limit} square cm",
    )
  }
}

fn check_size(path: Str, size: Length) {
  if size < min_size {
    fail invalid(path, "must be at least {min_size}, since sizes are in centimeters")
  }
}

fn point(pair: Pair) -> Point { Point { x: pair.0, y: pair.1 } }

fn read_outline(path: Str, corners: [Pair]) -> Polygon {
  Polygon(corners.map(corner => point(corner))) catch fault { fail invalid(path, fault.message) }
}

fn read_obstacle(path: Str, entry: ObstacleEntry) -> Obstacle {
  shape: Shape = match (entry.center, entry.radius, entry.corners) {
    (some(center), some(radius), none) => :circle(Circle { center: point(center), radius })
    (none, none, some(corners)) => :polygon(read_outline("{path}.corners", corners))
    else => fail invalid(path, "needs either a center and a radius, or corners")
  }

  Obstacle { name: entry.name, shape }
}

fn read_entrance(path: Str, entry: EntranceEntry, boundary: Polygon, aisle_width: Int) -> Entrance {
  // The gateposts, as they were given, are at least an aisle's width apart.
  claim if succeeds and aisle_width > 0 {
    squared(entry.to.0 - entry.from.0) + squared(entry.to.1 - entry.from.1) >= squared(aisle_width)
  }

  posts = Segment { from: point(entry.from), to: point(entry.to) }
  edge = boundary.edges.first_where(each => is_near(each, posts.from) and is_near(each, posts.to))
    else fail invalid(path, "both gateposts must be on the same edge of the boundary")

  // A post may be just off the edge, so the entrance is between the edge's nearest points to them.
  opening = Span.between(edge.progress(posts.from), edge.progress(posts.to))
  length = i128(opening.length())
  if length * length < i128(aisle_width) * aisle_width * edge.squared_length() {
    fail invalid(path, "the entrance is narrower than an aisle")
  }

  proof geometry.no_shorter_than_its_progress(edge, posts, aisle_width)

  side = edge.longer_axis()
  gap = Span.between(edge.position_at(side, opening.low), edge.position_at(side, opening.high))
  Entrance {
    name: entry.name,
    edge,
    posts: Rect.oriented(side, gap, edge.shadow(side.other(), gap)),
  }
}

fn is_near(edge: Segment, post: Point) -> Bool {
  reach = post_tolerance + 1
  edge.enters(Rect {
    x: Span { low: post.x - reach, high: post.x + reach },
    y: Span { low: post.y - reach, high: post.y + reach },
  })
}
