// All that the command says about a lot, and its plain-text form.
import unicode
import ./circulation
import ./geometry { Rect, Segment }
import ./layouts { Aisle, Layout }
import ./losses
import ./lots { Lot }
import ./paint { Line }
import ./planner
import ./rows { Pattern }
import ./rules

pub data Figures { parts: Int, longest_dead_end: Int }

// Only this module can make or change one, so the claims hold of whatever a format is given.
pub type Report {
  pub readonly lot: Lot,
  pub readonly pattern: Pattern,
  pub readonly patterns_tried: Int,
  pub readonly layout: Layout,
  pub readonly paint: List<Line>,
  pub readonly paint_length: Int,
  pub readonly lost_stalls: List<Int>,
  pub readonly figures: Figures?,  // only if the lot file has `circulation`
}
  claim rules.is_sound(@lot, @layout)
  claim rules.accessible_in(@layout) <= @lot.accessible_wanted()
  claim paint.are_lines_of(@paint, @layout.stalls, @layout.turning_bays)
  claim paint.is_length_for(@paint_length, @layout.stalls, @layout.turning_bays)
  claim (@figures is none) == (@lot.circulation is none)
  claim if @figures is some(figures) {
    figures.parts == rules.part_count(@lot, @layout.aisles)
      and rules.is_longest_dead_end(@lot, @layout, figures.longest_dead_end)
  }

pub fn Report.new(lot: Lot) -> Report {
  // It holds the winner's stalls, with none added, changed or left out.
  spec winner = planner.plan(lot).layout
  claim result.lot == lot and is_permutation(result.layout.stalls, winner.stalls)
  claim result.layout.aisles == winner.aisles and result.layout.aprons == winner.aprons
  claim result.layout.turning_bays == winner.turning_bays

  plan = planner.plan(lot)
  axis = plan.pattern.axis
  stalls = plan.layout.stalls.sorted_by(
    stall => (stall.area.on(axis.other()).low, stall.area.on(axis).low)
  )
  sorted = Layout { ..plan.layout, stalls }
  proof rules.order_is_ignored(lot, plan.layout, sorted)

  lines = paint.lines(stalls, plan.layout.turning_bays)
  Report {
    lot,
    pattern: plan.pattern,
    patterns_tried: plan.patterns_tried,
    layout: sorted,
    paint: lines,
    paint_length: paint.total_length(lines),
    lost_stalls: losses.lost_stalls(lot, plan),
    figures: lot.circulation.map(_ => Figures {
      parts: circulation.parts(lot, sorted.aisles).size,
      longest_dead_end: circulation.longest_dead_end(lot, sorted),
    }),
  }
}

pub fn Report.is_open(self, entrance: Int) -> Bool {
  @layout.aprons.any(apron => apron.entrance == entrance)
}

// What keeps the layout from being what was asked for, if anything does.
pub fn Report.shortfall(self) -> Text? {
  spec accessible = rules.accessible_in(@layout)
  spec is_split = rules.must_join(@lot) and rules.part_count(@lot, @layout.aisles) > 1
  claim (result is none)
    == (@layout.stalls.size > 0 and accessible == (@lot.accessible?.count else 0) and not is_split)
  claim if result is none and rules.must_join(@lot) { rules.is_all_joined(@lot, @layout) } by {
    circulation.one_part_joins_all(@lot, @layout)
  }

  proof rules.needs_an_entrance(@lot, @layout)
  if @layout.aprons.is_empty() { return "no entrance has room for a full-width driveway" }

  grouped = if @lot.min_group > 1 {
    ", in groups of at least {@lot.min_group} (min_group)"
  } else {
    ""
  }

  if @layout.stalls.is_empty() { return "found no stall that a car can reach{grouped}" }
  (placed, wanted) = (@layout.accessible_count(), @lot.accessible_wanted())
  if placed < wanted {
    return "found room for only {placed} of the {wanted} accessible stalls{grouped}"
  }

  if @lot.joins_entrances() and @figures is some(figures) and figures.parts > 1 {
    return "the entrances couldn't be joined, so the plan has {figures.parts} separate parts"
  }

  none
}

pub fn Report.text(self) -> Text {
  var summary: List<List<Text>> = [
    ["Stalls", "{@layout.stalls.size}"],
    [
      "Accessible",
      "{@layout.accessible_count()} of them, for {@lot.accessible_wanted()} requested",
    ],
    [
      "Rows",
      "along {@pattern.axis} at offset {@pattern.offset}, the best of {@patterns_tried} patterns",
    ],
    ["Paint", "{@paint_length} cm in {@paint.size.with_noun("line", "lines")}"],
  ]

  if @figures is some(figures) {
    summary.push(["Parts", "{figures.parts}"])
    summary.push(["Dead ends", "up to {figures.longest_dead_end} cm"])
  }

  var entrances = List<List<Text>>(), obstacles = List<List<Text>>(), stalls = List<List<Text>>()
  for i, entrance in @lot.entrances {
    entrances.push([entrance.name, if @is_open(i) { "open" } else { "blocked" }])
  }

  for i, obstacle in @lot.obstacles { obstacles.push([obstacle.name, "{@lost_stalls[i]}"]) }
  for i, stall in @layout.stalls {
    kind = if stall.is_accessible { "accessible" } else { "standard" }
    stalls.push(["{i + 1}"] + extent(stall.area) + ["opens {stall.front}", kind])
  }

  unicode.format_table(summary, [])
    + section("Entrances", entrances)
    + section("Stalls lost to each obstacle", obstacles)
    + section("Aisles", @layout.aisles.map(aisle => aisle_cells(aisle)))
    + section(
      "Turning bays",
      @layout.turning_bays.map(bay => extent(bay.area) + ["opens {bay.front}"]),
    )
    + section("Stalls", stalls)
    + section("Paint lines", @paint.map(line => line_cells(line)))
}

fn section(title: Str, cells: [List<Text>]) -> Text {
  if cells.is_empty() { return "" }
  "\n{title}\n" + unicode.format_table(cells, []).lines().map(line => "  {line}\n").join("")
}

fn extent(area: Rect) -> List<Text> {
  ["x {area.x.low} to {area.x.high}", "y {area.y.low} to {area.y.high}"]
}

fn aisle_cells(aisle: Aisle) -> List<Text> { ["{aisle.kind}"] + extent(aisle.area) }

fn line_cells(line: Line) -> List<Text> {
  Segment { from, to } = line.segment()
  ["({from.x}, {from.y})", "to ({to.x}, {to.y})", "{line.along.length()} cm"]
}
