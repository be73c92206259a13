// The report as JSON, for other programs.
import json { Json }
import ./geometry { Axis, Rect, Segment }
import ./layouts { AisleKind, Side }
import ./reports { Report }

type Pair = (Int, Int)

data Document {
  stall_count: Int,
  accessible_count: Int,
  accessible_requested: Int,
  paint_length: Int,
  pattern: PatternEntry,
  entrances: List<EntranceEntry>,
  obstacles: List<ObstacleEntry>,
  aisles: List<AisleEntry>,
  stalls: List<StallEntry>,
  paint_lines: List<LineEntry>,
  circulation: CirculationEntry?,
}

data PatternEntry { rows_along: Axis, offset: Int, patterns_tried: Int }
data EntranceEntry { name: Text, open: Bool, apron: Extent? }
data ObstacleEntry { name: Text, stalls_lost: Int }
data AisleEntry { kind: AisleKind, x: Pair, y: Pair }
data StallEntry { x: Pair, y: Pair, opens: Side, accessible: Bool }
data LineEntry { from: Pair, to: Pair }
data CirculationEntry { parts: Int, longest_dead_end: Int, turning_bays: List<TurningBayEntry> }
data TurningBayEntry { x: Pair, y: Pair, opens: Side }
data Extent { x: Pair, y: Pair }

Document is Json

pub fn to_json(report: Report) -> Text {
  Report { lot, pattern, patterns_tried, layout, .. } = report
  document = Document {
    stall_count: layout.stalls.size,
    accessible_count: layout.accessible_count(),
    accessible_requested: lot.accessible_wanted(),
    paint_length: report.paint_length,
    pattern: PatternEntry { rows_along: pattern.axis, offset: pattern.offset, patterns_tried },
    entrances: List.filled_by(lot.entrances.size, i => EntranceEntry {
      name: lot.entrances[i].name,
      open: report.is_open(i),
      apron: layout.aprons
        .first_where(apron => apron.entrance == i)
        .map(apron => extent(apron.area)),
    }),
    obstacles: List.filled_by(lot.obstacles.size, i => ObstacleEntry {
      name: lot.obstacles[i].name,
      stalls_lost: report.lost_stalls[i],
    }),
    aisles: layout.aisles.map(aisle => {
      Extent { x, y } = extent(aisle.area)
      AisleEntry { kind: aisle.kind, x, y }
    }),
    stalls: layout.stalls.map(stall => {
      Extent { x, y } = extent(stall.area)
      StallEntry { x, y, opens: stall.front, accessible: stall.is_accessible }
    }),
    paint_lines: report.paint.map(line => {
      Segment { from, to } = line.segment()
      LineEntry { from: (from.x, from.y), to: (to.x, to.y) }
    }),
    circulation: report.figures.map(figures => CirculationEntry {
      parts: figures.parts,
      longest_dead_end: figures.longest_dead_end,
      turning_bays: layout.turning_bays.map(bay => {
        Extent { x, y } = extent(bay.area)
        TurningBayEntry { x, y, opens: bay.front }
      }),
    }),
  }

  json.encode(document) + "\n"
}

fn extent(area: Rect) -> Extent {
  Extent { x: (area.x.low, area.x.high), y: (area.y.low, area.y.high) }
}
