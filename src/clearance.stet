// Finds where a straight band across the lot is inside the boundary and clear of every obstacle.
import ./geometry { Axis, Circle, Polygon, Rect, Span }
import ./lots { Lot }

// The stretches of `axis` that are clear for the whole width of `band`, in order. Each is as long
// as it can be, so a rectangle in the band is clear just when one stretch covers it.
pub fn clear_spans(lot: Lot, axis: Axis, band: Span) -> List<Span> {
  var blocked = List<Span>()
  for obstacle in lot.obstacles {
    match obstacle.shape {
      :circle(circle) => if circle_shadow(circle, axis, band) is some(span) { blocked.push(span) }
      :polygon(polygon) => if polygon.bounds.on(axis.other()).overlaps(band) {
        blocked += edge_shadows(polygon, axis, band) + inner_spans(polygon, axis, band)
      }
    }
  }

  inner_spans(lot.boundary, axis, band).flat_map(span => without(span, blocked))
}

// The pieces that are left of `whole`, in order. A cut with no length still splits a piece in two.
pub fn without(whole: Span, cuts: [Span]) -> List<Span> {
  var pieces = List<Span>(), low = whole.low
  for cut in cuts.sorted_by(each => each.low) {
    if cut.low >= whole.high { break }
    if low < cut.low { pieces.push(Span { low, high: cut.low }) }
    low = max(low, cut.high)
  }

  if low < whole.high { pieces.push(Span { low, high: whole.high }) }
  pieces
}

fn edge_shadows(polygon: Polygon, axis: Axis, band: Span) -> List<Span> {
  polygon.edges.filter_map(edge => {
    reach = edge.on(axis.other())
    if reach.low < band.high and band.low < reach.high { edge.shadow(axis, band) } else { none }
  })
}

// Between the shadows of the edges, a piece of the band is either all inside or all outside.
fn inner_spans(polygon: Polygon, axis: Axis, band: Span) -> List<Span> {
  without(polygon.bounds.on(axis), edge_shadows(polygon, axis, band))
    .filter(span => polygon.surrounds_center(Rect.oriented(axis, span, band)))
}

fn circle_shadow(circle: Circle, axis: Axis, band: Span) -> Span? {
  distance = band.distance_to(circle.center.on(axis.other()))
  if distance >= circle.radius { return none }

  // Half of the widest chord in the band, rounded up.
  half = (circle.radius * circle.radius - distance * distance - 1).isqrt() + 1
  Span { low: circle.center.on(axis) - half, high: circle.center.on(axis) + half }
}
