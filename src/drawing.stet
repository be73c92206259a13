// The report as an SVG drawing, with north up. SVG's y runs down, so every y is negated.
import markup
import printf
import ./geometry { Point, Polygon, Rect, Segment, Span }
import ./lots { Entrance, Obstacle }
import ./reports { Report }

pub fn to_svg(report: Report) -> Text {
  Report { lot, layout, .. } = report
  var bounds = lot.boundary.bounds
  if lot.accessible?.doorway is some(door) {
    bounds = bounds.hull(Rect { x: Span.starting_at(door.x, 0), y: Span.starting_at(door.y, 0) })
  }

  font_size = max(bounds.x.length(), bounds.y.length()).ceil_div(60)
  stroke = lot.stall_width.ceil_div(25)

  var ground = layout.aprons.map(apron => patch(apron.area, "#737a82"))
  ground += layout.aisles.map(aisle => patch(aisle.area, "#737a82"))
  for stall in layout.stalls {
    if stall.is_accessible { ground.push(patch(stall.area, "#2166c4")) }
  }

  ground += layout.turning_bays.map(bay => no_parking(bay.area, stroke))

  var marks = report.paint.map(each => line(each.segment(), "#ffffff", stroke))
  var labels = List<Html>()
  for i, entrance in lot.entrances {
    marks.push(
      line(gateway(entrance), if report.is_open(i) { "#f5b800" } else { "#d62828" }, 4 * stroke)
    )
    Segment { from, to } = gateway(entrance)
    labels.push(label(Point { x: (from.x + to.x) / 2, y: (from.y + to.y) / 2 }, entrance.name))
  }

  for i, obstacle in lot.obstacles {
    marks.push(shape(obstacle))
    if report.lost_stalls[i] > 0 {
      labels.push(label(top_of(obstacle), "{obstacle.name}: {report.lost_stalls[i]} lost"))
    }
  }

  if lot.accessible is some(request) {
    marks.push(disc(request.doorway, 6 * stroke, "#7ab8ff"))
    labels.push(label(request.doorway, "doorway"))
  }

  caption =
    "{layout.stalls.size.with_noun("stall", "stalls")}, {layout.accessible_count()} accessible, "
      + "{report.paint_length.with_commas()} cm of paint"
  middle = (bounds.x.low + bounds.x.high) / 2
  labels.push(label(Point { x: middle, y: bounds.y.high + 2 * font_size }, caption))

  // Each character is allowed 0.6 of the font size, and half of them are on each side.
  captioned = widened(Span.starting_at(middle, 0), (3 * font_size * caption.size).ceil_div(10))
  margin = 5 * font_size
  view = Rect { x: widened(bounds.x, margin).hull(captioned), y: widened(bounds.y, margin) }
  drawing: Html = """
    <svg xmlns="http://www.w3.org/2000/svg" viewBox="{view.x.low} {-view.y.high} {view.x.length()} {view.y.length()}">
    <clipPath id="lot">{area(lot.boundary, "#000000")}</clipPath>
    {patch(view, "#eef2e6")}{area(lot.boundary, "#4a5057")}
    <g clip-path="url(#lot)">{ground}</g>
    {marks}
    <g font-family="sans-serif" font-size="{font_size}" text-anchor="middle" paint-order="stroke" stroke="#ffffff" stroke-width="{font_size / 4}" stroke-linejoin="round">{labels}</g>
    </svg>
    """
  "{drawing.text()}\n"
}

fn widened(span: Span, margin: Int) -> Span {
  Span { low: span.low - margin, high: span.high + margin }
}

// The part of the edge that's between the gateposts, to the nearest centimeter or so.
fn gateway(entrance: Entrance) -> Segment {
  Rect { x, y } = entrance.posts
  (left, right) = if entrance.edge.is_rising() { (y.low, y.high) } else { (y.high, y.low) }
  Segment { from: Point { x: x.low, y: left }, to: Point { x: x.high, y: right } }
}

fn top_of(obstacle: Obstacle) -> Point {
  match obstacle.shape {
    :circle(circle) => Point { x: circle.center.x, y: circle.center.y + circle.radius }
    :polygon(polygon) => Point {
      x: (polygon.bounds.x.low + polygon.bounds.x.high) / 2,
      y: polygon.bounds.y.high,
    }
  }
}

fn shape(obstacle: Obstacle) -> Html {
  match obstacle.shape {
    :circle(circle) => disc(circle.center, circle.radius, "#5fb35f")
    :polygon(polygon) => area(polygon, "#b08d62")
  }
}

// A crossed-out yellow box, with words that fit inside it.
fn no_parking(rect: Rect, stroke: Int) -> Html {
  Rect { x, y } = rect
  size = min(x.length() / 6, y.length() / 3)
  (across, down) = ((x.low + x.high) / 2, -(y.low + y.high) / 2)
  cross = "M{x.low},{-y.low} L{x.high},{-y.high} M{x.low},{-y.high} L{x.high},{-y.low}"
  """
    {patch(rect, "#ffe066")}<path d='{cross}' stroke='#f08c00' stroke-width='{2 * stroke}'/>
    <text x='{across}' y='{down}' font-family='sans-serif' font-weight='bold' font-size='{size}' text-anchor='middle'>NO <tspan x='{across}' dy='1em'>PARKING</tspan></text>
    """
}

fn patch(rect: Rect, color: Str) -> Html {
  Rect { x, y } = rect
  "<rect x='{x.low}' y='{-y.high}' width='{x.length()}' height='{y.length()}' fill='{color}'/>"
}

fn area(polygon: Polygon, color: Str) -> Html {
  points = polygon.edges.map(edge => "{edge.from.x},{-edge.from.y}").join(" ")
  "<polygon points='{points}' fill='{color}'/>"
}

fn disc(center: Point, radius: Int, color: Str) -> Html {
  "<circle cx='{center.x}' cy='{-center.y}' r='{radius}' fill='{color}'/>"
}

fn line(segment: Segment, color: Str, width: Int) -> Html {
  Segment { from, to } = segment
  "<line x1='{from.x}' y1='{-from.y}' x2='{to.x}' y2='{-to.y}' stroke='{color}' stroke-width='{width}'/>"
}

// XML has no way to write most control characters, U+FFFE or U+FFFF, even escaped.
fn label(above: Point, words: Str) -> Html {
  safe = printf.replace_control_chars(words).replace("\u{FFFE}", "?").replace("\u{FFFF}", "?")
  "<text x='{above.x}' y='{-above.y}' dy='-0.5em'>{safe}</text>"
}
