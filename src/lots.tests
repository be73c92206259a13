import random
import ./lot_files { rectangle, with_one_gate }
import ./samples

const sample = """
  \{
    "boundary": [[0, 0], [4000, 0], [5000, 3000], [0, 3000]],
    "obstacles": [
      \{"name": "oak", "center": [900, 900], "radius": 150},
      \{"name": "shed", "corners": [[0, 2500], [400, 2500], [0, 3000]]}
    ],
    "entrances": [
      \{"name": "south", "from": [1700, 0], "to": [1000, 0]},
      \{"name": "east", "from": [4333, 1000], "to": [4523, 1570]}
    ],
    "stall_width": 250, "stall_depth": 500, "aisle_width": 600,
    "accessible": \{"count": 2, "width": 360, "doorway": [0, 1500]}
  }
  """

// The message for the sample with one piece of its text replaced.
fn complaint(piece: Str, replacement: Str) -> Text {
  _ = parse(sample.replace(piece, replacement)) catch e { return e.message }
  "accepted"
}

test "a lot file is read" {
  lot = parse(sample)
  expect lot.obstacles.map(obstacle => obstacle.name) == ["oak", "shed"]
  expect lot.accessible_wanted() == 2 and lot.step == 50

  [south, east] = lot.entrances else panic("expected two entrances")
  expect south.axes() == [:y]
    and south.leads_up(:y)
    and south.gap(:y) == Span { low: 1000, high: 1700 }
  expect east.axes() == [:x, :y] and not east.leads_up(:x) and east.leads_up(:y)
  expect east.gap(:x) == Span { low: 1000, high: 1570 }
  expect east.inner_post(:x) == 1000 and east.inner_post(:y) == 4524
}

test "a lot needs an entrance" {
  expect samples.lot_of([(0, 0), (900, 0), (0, 900)], []) fails InvalidLot {
    message: `"entrances": the lot needs an entrance`,
  }
}

test "an entrance has to be on the boundary" {
  off_edge = `"entrances[0]": both gateposts must be on the same edge of the boundary`
  expect complaint("[1700, 0]", each("[1700, 5]", "[1700, -5]")) == "accepted"
  expect complaint("[1700, 0]", each("[1700, 6]", "[0, 1700]", "[4100, 0]")) == off_edge
}

test "an entrance is measured along its edge, and has to be as wide as an aisle" {
  expect complaint("[1700, 0]", "[1600, 0]") == "accepted"
  expect complaint("[1700, 0]", each("[1599, 0]", "[1000, 0]"))
    == `"entrances[0]": the entrance is narrower than an aisle`
  expect complaint("[4523, 1570]", "[4523, 1569]")
    == `"entrances[1]": the entrance is narrower than an aisle`
}

const triangle: List<(Int, Int)> = [(0, 0), (6000, 6000), (0, 6000)]
const too_narrow = `"entrances[0]": the entrance is narrower than an aisle`

test "gateposts that are just off a slanted edge are measured where they stand" {
  // These are 600.3 apart, whichever way they're rounded.
  expect samples.lot_of(triangle, [((2000, 2000), each((2425, 2424), (2424, 2425)))]) succeeds

  // These are 593 apart.
  expect samples.lot_of(triangle, [((1997, 2003), (2422, 2416))]) fails InvalidLot {
    message: too_narrow,
  }
}

test "an entrance at any slant is accepted just when it's an aisle wide" (seed: u32) {
  var rng = random.new(seed)
  (x, y) = (rng.below(8000) - 4000, 3000 * each(-1, 1))
  corners = if each(false, true) { [(0, 0), (x, y), (-y, x)] } else { [(0, 0), (y, x), (-x, y)] }
  angle = F64(corners[1].1).atan2(F64(corners[1].0))

  // Each post is up to 4 cm to either side of the edge, and then rounded by less than 1 cm.
  width = each(598, 602)
  posts = [1000, 1000 + width].map(along => {
    (at, aside) = (F64(along), F64(rng.below(9) - 4))
    (
      (at * angle.cos() - aside * angle.sin()).round().to_int_clamped(-9000, 9000),
      (at * angle.sin() + aside * angle.cos()).round().to_int_clamped(-9000, 9000),
    )
  })

  if width > 600 {
    expect samples.lot_of(corners[..], [(posts[0], posts[1])]) succeeds
  } else {
    expect samples.lot_of(corners[..], [(posts[0], posts[1])]) fails InvalidLot {
      message: too_narrow,
    }
  }
}

test "a mistake is reported with its place" {
  expect complaint("[4000, 0], [5000, 3000]", "[5000, 3000], [4000, 0]")
    == `"boundary": crosses or touches itself`
  expect complaint(", [400, 2500]", "")
    == `"obstacles[1].corners": needs at least three different corners`
  expect complaint(`, "radius": 150`, "")
    == `"obstacles[0]": needs either a center and a radius, or corners`
  expect complaint("360", "250") == `"accessible.width": must be more than stall_width`
  expect complaint(": 600", ": 0") == `"aisle_width": must be 1 to 100000000`
  expect complaint("[900, 900]", each("[900.5, 900]", "[900]", "[100000001, 0]")).contains("center")
  expect complaint("obstacles", "obstacels").contains("obstacels")
}

fn circulation_complaint(members: Str) -> Text {
  complaint(`"stall_width"`, "\"circulation\": \{{members}}, \"stall_width\"")
}

test "circulation has two optional members, and nothing else" {
  expect circulation_complaint(
    each("", `"join_entrances": true`, `"max_dead_end": 0`, `"max_dead_end": 100000000`)
  ) == "accepted"
  expect circulation_complaint(each(`"max_dead_end": -1`, `"max_dead_end": 100000001`))
    == `"circulation.max_dead_end": must be 0 to 100000000`
  expect circulation_complaint(`"max_dead_end": 1.5`).contains("max_dead_end")
  expect circulation_complaint(`"join_entrances": 1`).contains("join_entrances")
  expect circulation_complaint(`"one_way": true`)
    == `"circulation": line 11: the name at column 19 isn't allowed here`
}

// The message for a lot with these corners, an entrance along its first edge, and this stall width,
// stall depth and aisle width.
fn verdict(corners: [(Int, Int)], sizes: [Int; 3]) -> Text {
  file = lot_files.LotFile {
    ..with_one_gate(corners, corners[0], corners[1]),
    stall_width: sizes[0],
    stall_depth: sizes[1],
    aisle_width: sizes[2],
  }

  _ = parse(file.text()) catch e { return e.message }
  "accepted"
}

test "sizes in meters are refused" {
  expect verdict(rectangle(5000, 5000), [2, 5, 6])
    == `"stall_width": must be at least 50, since sizes are in centimeters`
}

test "a lot is refused once it's past the limit" {
  expect verdict(rectangle(100_000, 62_500), [250, 500, 600]) == "accepted"
  expect verdict(rectangle(100_001, 62_500), [250, 500, 600])
    == `"boundary": spans 100001 by 62500 cm, but the limit is 50,000 times a stall's area, `
      + "or 6250000000 square cm"
}

test "the first size that's under 50 is named, even in a lot that's too large" {
  sizes = [each(1, 49, 50), each(1, 49, 50), each(1, 49, 50)]
  side = each(5000, 50_000)
  found = verdict(rectangle(side, side), sizes)
  if sizes.find_where(size => size < 50) is some(first) {
    name = ["stall_width", "stall_depth", "aisle_width"][first]
    expect found == "\"{name}\": must be at least 50, since sizes are in centimeters"
  } else {
    expect found.starts_with(if side == 5000 { "accepted" } else { `"boundary": spans` })
  }
}

test "the limit is on a lot's extents, whatever its shape and place" (seed: u32) {
  var rng = random.new(seed)
  sizes = [50 + rng.below(1000), 50 + rng.below(1000), 50 + rng.below(1000)]
  (x, y) = (rng.below(200_000) - 100_000, rng.below(200_000) - 100_000)
  width = 2000 + rng.below(200_000)
  excess = each(0, 1)
  height = 50_000 * sizes[0] * sizes[1] / width + excess
  found =
    verdict([(x, y), (x + width, y), (x + rng.below(width), y + each(height, -height))], sizes)
  expect found.starts_with(if excess == 0 { "accepted" } else { `"boundary": spans` })
}

test "the largest sizes don't overflow the limit" {
  most = 100_000_000
  expect verdict([(-most, -most), (most, -most), (most, most)], [most, most, most]) == "accepted"
}

test "any other mistake is reported before a limit" {
  small = sample.replace(`"stall_depth": 500`, `"stall_depth": 5`)
  expect parse(small.replace("[1700, 0]", "[1599, 0]")) fails InvalidLot { message: too_narrow }
  expect parse(small.replace("360", "250")) fails InvalidLot {
    message: `"accessible.width": must be more than stall_width`,
  }
}

test "a damaged file is read or refused, and never panics" (position: u16, byte: u8) {
  var source = copy sample.bytes
  source[Int(position) % source.size] = byte
  _ = parse(source) catch _ { return }
}

test "min_group is a whole number from 1 to 100, and is 1 unless it's set" {
  expect parse(sample).min_group == 1

  given = each(1, 2, 100)
  expect parse(sample.replace("600,", "600, \"min_group\": {given},")).min_group == given

  wrong = each("0", "101", "-1", "1.5", `"2"`, "true", "null")
  expect complaint("600,", "600, \"min_group\": {wrong},").starts_with(`"min_group": `)
}
