// Lemmas that add up a split by its lines, and not by its deliveries.
part of split

proof fn one_line_matches(lines: [Line], portion: Portion, weight: fn(Line) -> Int) {
  require are_distinct(lines)
  claim lines.sum(line => if portion.line == some(line) { weight(line) } else { 0 })
    == if portion.line is some(line) and lines.has(line) { weight(line) } else { 0 }

  if lines.size > 0 { one_line_matches(lines[..lines.size - 1], portion, weight) }
}

proof fn adds_up_by_line(lines: [Line], portions: [Portion], counts: fn(Line) -> Bool) {
  require are_distinct(lines)
  require every portion in portions {
    if portion.line is some(line) { lines.has(line) and counts(line) }
  }

  claim portions.sum(portion => portion.gallons.units)
    == unprotected(portions)
      + lines.sum(line => if counts(line) { drawn(portions, line) } else { 0 })

  last = portions.last() else return
  rest = portions[..portions.size - 1]
  adds_up_by_line(lines, rest, counts)
  one_line_matches(lines, last, line => if counts(line) { last.gallons.units } else { 0 })
  prove lines.sum(line => if counts(line) { drawn(portions, line) } else { 0 })
    == lines.sum(line => if counts(line) { drawn(rest, line) } else { 0 })
      + lines.sum(line => if last.line == some(line) {
        if counts(line) { last.gallons.units } else { 0 }
      } else {
        0
      })
}

proof fn totals_agree(lines: [Line], deliveries: [Delivery], splits: [List<Portion>]) {
  require are_distinct(lines), splits.size == deliveries.size
  require every i in 0..splits.size { is_split_of(splits[i], deliveries[i], lines) }
  claim deliveries.sum(it => it.gallons.units)
    == splits.sum(portions => unprotected(portions)) + lines.sum(line => drawn_in_all(splits, line))

  if splits.size == 0 { return }
  at = splits.size - 1
  totals_agree(lines, deliveries[..at], splits[..at])
  adds_up_by_line(lines, splits[at], _ => true)
}

spec fn overlaps(line: Line, from: Date, to: Date) -> Bool {
  from <= line.ends_on and line.starts_on <= to
}

proof fn window_is_drawn(
  lines: [Line],
  deliveries: [Delivery],
  splits: [List<Portion>],
  from: Date,
  to: Date,
) {
  require are_distinct(lines), splits.size == deliveries.size
  require every i in 0..splits.size { is_split_of(splits[i], deliveries[i], lines) }
  claim delivered(deliveries, from, to)
    <= splits.sum(portions => unprotected(portions))
      + lines.sum(line => if overlaps(line, from, to) { drawn_in_all(splits, line) } else { 0 })

  if splits.size == 0 { return }
  at = splits.size - 1
  window_is_drawn(lines, deliveries[..at], splits[..at], from, to)
  prove lines.sum(line => if overlaps(line, from, to) { drawn_in_all(splits, line) } else { 0 })
    == lines.sum(line => if overlaps(line, from, to) {
      drawn_in_all(splits[..at], line)
    } else {
      0
    }) + lines.sum(line => if overlaps(line, from, to) { drawn(splits[at], line) } else { 0 })

  prove lines.sum(line => if overlaps(line, from, to) { drawn(splits[at], line) } else { 0 }) >= 0
  if from <= deliveries[at].day and deliveries[at].day <= to {
    adds_up_by_line(lines, splits[at], line => overlaps(line, from, to))
  }
}

proof fn window_is_bounded(
  lines: [Line],
  deliveries: [Delivery],
  splits: [List<Portion>],
  from: Date,
  to: Date,
) {
  require are_distinct(lines), splits.size == deliveries.size
  require every i in 0..splits.size { is_split_of(splits[i], deliveries[i], lines) }
  require every line in lines { drawn_in_all(splits, line) <= line.gallons.units }
  claim delivered(deliveries, from, to)
    <= protected(lines, from, to) + splits.sum(portions => unprotected(portions))

  window_is_drawn(lines, deliveries, splits, from, to)
}
