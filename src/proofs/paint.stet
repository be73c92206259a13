// Why adding up lines that share no centimeter counts each painted centimeter once.
part of paint

spec fn marks_of(lines: [Line]) -> [Mark] {
  last = lines.last() else return []
  marks_of(lines[..lines.size - 1]) + marks_up_to(last, last.along.high)
}

spec fn marks_up_to(line: Line, end: Int) -> [Mark] {
  decreases end - line.along.low
  claim result.size == max(end - line.along.low, 0)
  claim every mark: Mark {
    result.count_of(mark)
      == Int(mark.axis == line.axis and mark.at == line.at and line.along.low <= mark.along < end)
  }

  if end <= line.along.low { return [] }
  marks_up_to(line, end - 1) + [Mark { axis: line.axis, at: line.at, along: end - 1 }]
}

proof fn each_mark_once(lines: [Line], mark: Mark) {
  require share_nothing(lines)
  claim marks_of(lines).count_of(mark) == Int(is_painted(lines, mark))

  if lines.size > 0 { each_mark_once(lines[..lines.size - 1], mark) }
}

proof fn a_mark_for_each_centimeter(lines: [Line]) {
  require run_forward(lines)
  claim marks_of(lines).size == length_of(lines)

  if lines.size > 0 { a_mark_for_each_centimeter(lines[..lines.size - 1]) }
}

proof fn measured_once(lines: [Line], stalls: [Stall], bays: [TurningBay]) {
  require are_lines_of(lines, stalls, bays), run_forward(lines)
  claim is_length_for(length_of(lines), stalls, bays)

  a_mark_for_each_centimeter(lines)
  prove every mark: Mark {
    marks_of(lines).count_of(mark) == Int(is_painted(lines, mark))
  } by {
    each_mark_once(lines, mark)
  }

  // So the lines' own marks are the tally that `is_length_for` asks for.
  prove is_tally_for(Tally { marks: marks_of(lines) }, stalls, bays)
}
