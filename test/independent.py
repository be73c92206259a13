#!/usr/bin/env python3
"""Runs the built program on made-up lots, and checks what it prints against the spec.

Nothing here shares a method with the program. Shapes are compared by clipping them and measuring
their area in exact fractions, and paint is counted a centimeter at a time.
"""
import json
import math
import os
import random
import re
import subprocess
from fractions import Fraction
from xml.etree import ElementTree


def area_within(corners, box):
    for axis, name in enumerate("xy"):
        for limit, sign in zip(box[name], (1, -1)):
            kept = []
            for a, b in zip(corners, corners[1:] + corners[:1]):
                da, db = sign * (a[axis] - limit), sign * (b[axis] - limit)
                if da >= 0:
                    kept.append(a)
                if da * db < 0:
                    kept.append([p + (q - p) * Fraction(da) / (da - db) for p, q in zip(a, b)])
            corners = kept
    pairs = zip(corners, corners[1:] + corners[:1])
    return abs(sum(a[0] * b[1] - a[1] * b[0] for a, b in pairs)) / Fraction(2)


def size(box):
    return [box[name][1] - box[name][0] for name in "xy"]


def shared(a, b):
    """How much two boxes have in common in their thinner direction. It's 0 if they only touch."""
    return min(min(a[name][1], b[name][1]) - max(a[name][0], b[name][0]) for name in "xy")


def abuts(a, b, length):
    """Whether two boxes touch along at least this length, and not just at a corner."""
    common = sorted(min(a[name][1], b[name][1]) - max(a[name][0], b[name][0]) for name in "xy")
    return common[0] == 0 and common[1] >= length


def squared_distance(point, box):
    return sum((at - min(max(at, box[name][0]), box[name][1])) ** 2 for at, name in zip(point, "xy"))


def check_clear(lot, box):
    assert area_within(lot["boundary"], box) == math.prod(size(box)), ("outside the lot", box)
    for obstacle in lot["obstacles"]:
        if "corners" in obstacle:
            assert area_within(obstacle["corners"], box) == 0, ("on an obstacle", box)
        else:
            assert squared_distance(obstacle["center"], box) >= obstacle["radius"] ** 2, box


def sides(box):
    (left, right), (bottom, top) = box["x"], box["y"]
    return {
        "south": ((left, bottom), (right, bottom)),
        "north": ((left, top), (right, top)),
        "west": ((left, bottom), (left, top)),
        "east": ((right, bottom), (right, top)),
    }


def centimeters(start, end):
    if start[1] == end[1]:
        return [("x", x, start[1]) for x in range(start[0], end[0])]
    return [("y", start[0], y) for y in range(start[1], end[1])]


def check_aisles(lot, plan):
    width, aisles, reached = lot["aisle_width"], plan["aisles"], []
    for given, found in zip(lot["entrances"], plan["entrances"], strict=True):
        if found["open"]:
            posts = {name: sorted([given["from"][i], given["to"][i]]) for i, name in enumerate("xy")}
            assert shared(found["apron"], posts) >= -5, "an apron is away from its entrance"
            assert max(size(found["apron"])) >= width, "an apron is narrow"
            assert all(shared(stall, found["apron"]) <= 0 for stall in plan["stalls"])
            reached += [aisle for aisle in aisles if abuts(aisle, found["apron"], width)]
    for aisle in reached:  # The list grows as it's walked.
        reached += [each for each in aisles if each not in reached and shared(aisle, each) >= width]
    for aisle in aisles:
        assert min(size(aisle)) >= width and aisle in reached, ("narrow or cut off", aisle)
        check_clear(lot, aisle)


def check_stalls(lot, plan):
    stalls, request = plan["stalls"], lot["accessible"]
    for i, stall in enumerate(stalls):
        wanted = [request["width"] if stall["accessible"] else lot["stall_width"], lot["stall_depth"]]
        assert size(stall) == (wanted if stall["opens"] in ("north", "south") else wanted[::-1])
        check_clear(lot, stall)
        assert all(shared(stall, other) <= 0 for other in stalls[:i] + plan["aisles"]), stall
        assert any(opens_onto(stall, aisle) for aisle in plan["aisles"])
        if stall["accessible"] and "max_distance" in request:
            assert squared_distance(request["doorway"], stall) <= request["max_distance"] ** 2
    assert plan["stall_count"] == len(stalls)
    assert plan["accessible_count"] == sum(stall["accessible"] for stall in stalls) <= request["count"]


def group_size(plan, stall):
    """Walks from the stall to those that share a whole side with it, and counts them."""
    beside = ("west", "east") if stall["opens"] in ("north", "south") else ("north", "south")
    line = [stall]
    for each in line:  # The list grows as it's walked.
        edges = [sides(each)[name] for name in beside]
        line += [
            other
            for other in plan["stalls"]
            if other not in line and any(sides(other)[name] in edges for name in beside)
        ]
    return len(line)


def check_min_group(lot, plan):
    for stall in plan["stalls"]:
        assert group_size(plan, stall) >= lot["min_group"], ("in a small group", stall)


def rank(lot, plan):
    """What the plan is worth without joining, once its small groups are crossed off."""
    stalls = [each for each in plan["stalls"] if group_size(plan, each) >= lot["min_group"]]
    doorway = lot["accessible"]["doorway"]
    distances = [squared_distance(doorway, each) for each in stalls if each["accessible"]]
    return len(distances), len(stalls), -max(distances, default=0)


def turning_bays(plan):
    return plan.get("circulation", {}).get("turning_bays", [])


def opens_onto(box, aisle):
    return all(squared_distance(end, aisle) == 0 for end in sides(box)[box["opens"]])


def parts(aisles, width):
    """The parts, or sets of connected aisles, found by merging all those that each aisle touches."""
    found = []
    for aisle in aisles:
        met = [part for part in found if any(shared(aisle, each) >= width for each in part)]
        found = [part for part in found if part not in met] + [sum(met, [aisle])]
    return found


def longest_dead_end(lot, plan, bays):
    width, along = lot["aisle_width"], plan["pattern"]["rows_along"]
    across = "y" if along == "x" else "x"
    aprons = [each["apron"] for each in plan["entrances"] if each["open"]]
    lengths = [0]
    for row_aisle in (each for each in plan["aisles"] if each["kind"] == "row"):
        outlets = [bay[along] for bay in bays if opens_onto(bay, row_aisle)]
        for part in parts([each for each in plan["aisles"] if each is not row_aisle], width):
            has_entrance = any(abuts(each, apron, width) for each in part for apron in aprons)
            if has_entrance or any(each["kind"] == "row" for each in part):
                joining = [each for each in part if shared(each, row_aisle) >= width]
                outlets += [each[along] for each in joining if each[across] != row_aisle[across]]
        for apron in (each for each in aprons if abuts(row_aisle, each, width)):
            low = min(max(apron[along][0], row_aisle[along][0]), row_aisle[along][1] - width)
            outlets.append([low, low + width])
        for low, high in (stall[along] for stall in plan["stalls"] if opens_onto(stall, row_aisle)):
            lengths += [min(outlets)[0] - low, high - max(outlets)[1]]
    return max(lengths)


def check_circulation(lot, plan):
    figures, bays = plan["circulation"], turning_bays(plan)
    limit = lot["circulation"].get("max_dead_end", math.inf)
    assert figures["parts"] == len(parts(plan["aisles"], lot["aisle_width"]))
    assert figures["longest_dead_end"] == longest_dead_end(lot, plan, bays) <= limit

    aprons = [each["apron"] for each in plan["entrances"] if each["open"]]
    for apron in aprons:
        assert any(abuts(aisle, apron, lot["aisle_width"]) for aisle in plan["aisles"])
    for i, bay in enumerate(bays):
        wanted, others = [lot["aisle_width"], lot["stall_depth"]], bays[:i] + bays[i + 1 :]
        assert size(bay) == (wanted if bay["opens"] in ("north", "south") else wanted[::-1])
        check_clear(lot, bay)
        assert all(shared(bay, each) <= 0 for each in others + plan["stalls"] + plan["aisles"] + aprons)
        assert any(opens_onto(bay, aisle) for aisle in plan["aisles"])
        assert longest_dead_end(lot, plan, others) > limit, ("isn't needed", bay)


def check_paint(plan):
    needed = set()
    for bay in turning_bays(plan):
        for side in sides(bay).values():
            needed.update(centimeters(*side))
    for stall in plan["stalls"]:
        for name, side in sides(stall).items():
            if name != stall["opens"]:
                needed.update(centimeters(*side))
    painted = [mark for line in plan["paint_lines"] for mark in centimeters(line["from"], line["to"])]
    assert set(painted) == needed and plan["paint_length"] == len(painted) == len(needed)


def check_text(text, plan):
    """The text has the same stalls, aisles, lines and losses as the JSON, and the same totals."""
    summary, *sections = [
        [" ".join(line.split()) for line in each.splitlines()] for each in text.split("\n\n")
    ]
    assert summary[0] == f"Stalls {plan['stall_count']}"
    assert summary[1].startswith(f"Accessible {plan['accessible_count']} of them")
    assert summary[3].startswith(f"Paint {plan['paint_length']} cm in {len(plan['paint_lines'])} ")
    figures = ["Parts {parts}", "Dead ends up to {longest_dead_end} cm"] if "circulation" in plan else []
    assert summary[4:] == [line.format(**plan["circulation"]) for line in figures]

    def extent(box):
        return "x {} to {} y {} to {}".format(*box["x"], *box["y"])

    expected = {
        "Entrances": [f"gate {'open' if each['open'] else 'blocked'}" for each in plan["entrances"]],
        "Stalls lost to each obstacle": [
            f"{each['name']} {each['stalls_lost']}" for each in plan["obstacles"]
        ],
        "Aisles": [f"{each['kind']} {extent(each)}" for each in plan["aisles"]],
        "Turning bays": [f"{extent(each)} opens {each['opens']}" for each in turning_bays(plan)],
        "Stalls": [
            f"{number} {extent(each)} opens {each['opens']} "
            + ("accessible" if each["accessible"] else "standard")
            for number, each in enumerate(plan["stalls"], 1)
        ],
        "Paint lines": [
            f"{tuple(each['from'])} to {tuple(each['to'])} {sum(each['to']) - sum(each['from'])} cm"
            for each in plan["paint_lines"]
        ],
    }
    assert sections == [[title] + rows for title, rows in expected.items() if rows]


def check_drawing(svg, lot, plan):
    """The drawing has the JSON's lines and accessible stalls, and the file's obstacles."""
    root = ElementTree.fromstring(svg)

    def drawn(tag, color, names):
        return sorted(
            [int(number) for name in names.split() for number in re.split("[ ,]", each.get(name))]
            for each in root.iterfind(".//{*}" + tag)
            if color in (each.get("fill"), each.get("stroke"))
        )

    assert drawn("line", "#ffffff", "x1 y1 x2 y2") == sorted(
        [each["from"][0], -each["from"][1], each["to"][0], -each["to"][1]]
        for each in plan["paint_lines"]
    )
    assert drawn("rect", "#2166c4", "x y width height") == sorted(
        [each["x"][0], -each["y"][1], *size(each)] for each in plan["stalls"] if each["accessible"]
    )
    assert drawn("rect", "#ffe066", "x y width height") == sorted(
        [each["x"][0], -each["y"][1], *size(each)] for each in turning_bays(plan)
    )
    assert drawn("circle", "#5fb35f", "cx cy r") == sorted(
        [each["center"][0], -each["center"][1], each["radius"]]
        for each in lot["obstacles"]
        if "center" in each
    )
    walls = [sorted(zip(each[::2], each[1::2])) for each in drawn("polygon", "#b08d62", "points")]
    assert sorted(walls) == sorted(
        sorted((x, -y) for x, y in each["corners"]) for each in lot["obstacles"] if "corners" in each
    )
    assert len(drawn("line", "#d62828", "x1")) == sum(not each["open"] for each in plan["entrances"])
    assert f">{plan['stall_count']} stall" in svg
    assert f" {plan['accessible_count']} accessible, {plan['paint_length']:,} cm of paint<" in svg


def slanted_lot(rng):
    """A star-shaped lot at any angle, which is sometimes tiny, and sometimes far from the origin."""
    unit = rng.choice([25, 37, 100])
    origin = rng.choice([0, 99_990_000, -99_990_000])
    aisle = rng.randint(4 * unit, 7 * unit)

    def anywhere():
        return [origin + rng.randint(-25 * unit, 25 * unit) for _ in "xy"]

    count, turn, boundary = rng.randint(4, 8), rng.choice([0, math.pi / 4, rng.random()]), []
    for i in range(count):
        angle, reach = turn + 2 * math.pi * i / count, rng.choice([30, rng.uniform(14, 35)]) * unit
        boundary.append([origin + round(reach * f(angle)) for f in (math.cos, math.sin)])

    entrances = []
    for i in rng.sample(range(count), rng.randint(1, 3)):
        a, b = boundary[i - 1], boundary[i]
        part = min((aisle + rng.choice([3, 3 * unit])) / math.dist(a, b), 1)
        start = rng.uniform(0, 1 - part)
        posts = [[round(p + (q - p) * t) for p, q in zip(a, b)] for t in (start, start + part)]
        entrances.append({"name": "gate", "from": posts[0], "to": posts[1]})

    obstacles = [
        {"name": "tree", "center": anywhere(), "radius": rng.randint(1, 2 * unit)}
        for _ in range(rng.randint(0, 6))
    ]
    for x, y in [anywhere() for _ in range(rng.randint(0, 2))]:
        hook = [(0, 0), (9, 1), (9, 2), (1, 2), (1, 8), (0, 8)]
        obstacles.append({"name": "wall", "corners": [[x + i * unit, y + j * unit] for i, j in hook]})

    request = {"count": rng.randint(0, 5), "width": 4 * unit, "doorway": anywhere()}
    if rng.random() < 0.5:
        request["max_distance"] = rng.randint(unit, 20 * unit)
    return {
        "boundary": boundary[:: rng.choice([1, -1])],
        "obstacles": obstacles,
        "entrances": entrances,
        "stall_width": rng.randint(2 * unit, 3 * unit),
        "stall_depth": rng.randint(4 * unit, 8 * unit),
        "aisle_width": aisle,
        "accessible": request,
        "step": unit,
    }


def squared_lot(rng):
    """A lot with a stepped side. It's all on a coarse grid, so many shapes touch or line up."""
    unit, is_flipped = rng.choice([25, 27, 50]), rng.random() < 0.5

    def at(x, y):
        return [y * unit, x * unit] if is_flipped else [x * unit, y * unit]

    # Two steps of the same height leave a repeated corner in the middle of a straight side.
    width, steps = 0, []
    for _ in range(rng.randint(2, 4)):
        left, width, height = width, width + rng.randint(9, 20), rng.choice([6, 11, 16, 22, 32])
        steps += [at(left, height), at(width, height)]

    gate = rng.randint(0, width - 9)
    entrances = [{"name": "gate", "from": at(gate, 0), "to": at(gate + rng.randint(6, 9), 0)}]
    if rng.random() < 0.5:
        entrances.append({"name": "gate", "from": at(width, 0), "to": at(width, 6)})

    obstacles = []
    for _ in range(rng.randint(0, 4)):
        x, y, across, up = (rng.randint(1, most) for most in (width, 32, 8, 5))
        corners = [at(x, y), at(x + across, y), at(x + across, y + up), at(x, y + up)]
        tree = {"name": "tree", "center": at(x, y), "radius": up * unit}
        obstacles.append(rng.choice([tree, {"name": "shed", "corners": corners}]))

    doorway = at(gate + rng.randint(0, 9), rng.randint(0, 16))
    request = {"count": rng.randint(0, 8), "width": 4 * unit, "doorway": doorway}
    return {
        "boundary": [at(0, 0), *steps, at(width, 0)],
        "obstacles": obstacles,
        "entrances": entrances,
        "stall_width": rng.randint(2, 3) * unit,
        "stall_depth": 5 * unit,
        "aisle_width": 6 * unit,
        "accessible": request | {"max_distance": rng.randint(1, 12) * unit},
        "step": unit,
    }


def run_program(lot, output):
    command = [os.environ["PROGRAM"], "-", "--format", output]
    return subprocess.run(command, input=json.dumps(lot), capture_output=True, text=True)


def check_lot(lot):
    """Checks all three formats, and returns the plan."""
    as_json, as_text, as_svg = runs = [run_program(lot, name) for name in ("json", "text", "svg")]
    assert as_json.returncode in (0, 1), as_json.stderr
    plan = json.loads(as_json.stdout)
    is_met = plan["stalls"] and plan["accessible_count"] == lot["accessible"]["count"]
    assert ("circulation" in plan) == ("circulation" in lot)
    if "circulation" in lot:
        check_circulation(lot, plan)
        if lot["circulation"].get("join_entrances"):
            is_met = is_met and plan["circulation"]["parts"] == 1
    assert all(run.returncode == (0 if is_met else 1) for run in runs)
    check_aisles(lot, plan)
    check_stalls(lot, plan)
    if "min_group" in lot:
        check_min_group(lot, plan)
    check_paint(plan)
    check_text(as_text.stdout, plan)
    check_drawing(as_svg.stdout, lot, plan)
    return plan


def check_with_circulation(lot, rng, plain):
    """Checks the lot with and without joining, and returns both plans' figures."""
    limit = rng.choice([None, 0, rng.randint(1, 3 * lot["aisle_width"])])
    rules = {} if limit is None else {"max_dead_end": limit}
    lot["circulation"] = rules
    apart = check_lot(lot)
    assert rules or apart == plain | {"circulation": apart["circulation"]}

    lot["circulation"] = rules | {"join_entrances": True}
    joined = check_lot(lot)
    assert joined["accessible_count"] >= apart["accessible_count"]
    for plan in (apart, joined):
        assert [each["open"] for each in plan["entrances"]] == [each["open"] for each in plain["entrances"]]
    return apart["circulation"], joined["circulation"]


def check_with_min_group(lot, rng, plain):
    """Checks the lot with small groups left out, and returns whether that costs stalls."""
    lot["min_group"] = rng.choice([2, 3, 5, 8])
    grouped = check_lot(lot)
    assert grouped["pattern"]["patterns_tried"] == plain["pattern"]["patterns_tried"]
    assert rank(lot, grouped) >= rank(lot, plain)
    lot["circulation"] = {"max_dead_end": rng.randint(0, 3 * lot["aisle_width"])}
    ungrouped = json.loads(run_program(lot | {"min_group": 1}, "json").stdout)
    assert rank(lot, check_lot(lot)) >= rank(lot, ungrouped)
    return 0 < grouped["stall_count"] < plain["stall_count"]


def main():
    seeds = range(int(os.environ.get("LOTS", 100)))
    for make_lot in (slanted_lot, squared_lot):
        with_stalls = with_bays = with_joins = with_fewer = 0
        for seed in seeds:
            rng = random.Random(seed)
            lot = make_lot(rng)
            try:
                plain = check_lot(lot)
                if seed % 3 == 0:
                    apart, joined = check_with_circulation(lot, rng, plain)
                    with_bays += bool(apart["turning_bays"])
                    with_joins += joined["parts"] < apart["parts"]
                elif seed % 6 == 1:
                    with_fewer += check_with_min_group(lot, rng, plain)
            except AssertionError:
                print(f"{make_lot.__name__} {seed}: {json.dumps(lot)}")
                raise
            with_stalls += bool(plain["stalls"])

        # A planner that never placed a stall would pass everything above.
        print(f"{make_lot.__name__}: {with_stalls} of {len(seeds)} have stalls")
        assert with_stalls >= 0.8 * len(seeds)
        print(f"  {with_bays} have turning bays, and {with_joins} have parts that get joined")
        assert with_bays >= 0.1 * len(seeds) and with_joins > 0
        print(f"  {with_fewer} lose some of their stalls to min_group")
        assert with_fewer > 0


main()
