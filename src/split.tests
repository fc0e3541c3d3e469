fn january(day: Int) -> Date { Date.of(2027, 1, day) else panic("January has that day") }

fn line_of(
  id: Int,
  kind: Kind,
  gallons: Gallons,
  price: Price,
  from: Int = 1,
  to: Int = 31,
) -> Line {
  Line { id, kind, gallons, price, starts_on: january(from), ends_on: january(to) }
}

// Each delivery as "line:gallons", where line 0 is the market.
fn shown(lines: [Line], deliveries: [(Int, Gallons)]) -> List<Text> {
  split(lines, deliveries.map(((day, gallons)) => Delivery { day: january(day), gallons })).map(
    portions => portions.map(portion => "{portion.line?.id else 0}:{portion.gallons}").join(" ")
  )
}

test "fixed gallons go first, then capped, then the market" {
  lines = [line_of(1, :capped, 100, 2.5), line_of(2, :fixed, 150, 3)]
  expect shown(lines, [(2, 100), (9, 170.5), (20, 10)])
    == ["2:100.0", "2:50.0 1:100.0 0:20.5", "0:10.0"]
}

test "a line that ends sooner goes first, so that its gallons don't lapse" {
  lines = [line_of(1, :fixed, 100, 3), line_of(2, :capped, 100, 4, to: 10)]
  expect shown(lines, [(5, 100), (20, 100)]) == ["2:100.0", "1:100.0"]
}

test "of two like lines, the cheaper goes first, and then the older" {
  lines = [line_of(3, :fixed, 1, 3), line_of(2, :fixed, 1, 3), line_of(4, :fixed, 1, 2.9)]
  expect shown(lines, [(5, 3)]) == ["4:1.0 2:1.0 3:1.0"]
}

test "a line covers its first and last days, and no others" {
  expect shown([line_of(1, :fixed, 9, 3, 10, 20)], [(9, 1), (10, 1), (20, 1), (21, 1)])
    == ["0:1.0", "1:1.0", "1:1.0", "0:1.0"]
}

expect shown([], [(1, 5)]) == ["0:5.0"]
expect shown([line_of(1, :fixed, 9, 3)], []).is_empty()

test "a capped gallon follows the market down, and a fixed one doesn't" {
  capped = Portion { line: line_of(1, :capped, 100, 3.5), gallons: 10 }
  fixed = Portion { line: line_of(2, :fixed, 100, 3.5), gallons: 10 }
  expect capped.charge(3.2).amount == 32 and capped.charge(4.1).amount == 35
  expect fixed.charge(3.2).amount == 35 and fixed.charge(4.1).amount == 35
  expect Portion { line: none, gallons: 10 }.charge(4.1).amount == 41
}

type Few = Int where 1 <= it <= 6
data SmallLine { kind: Kind, gallons: Few, price: Few, from: Few, days: Few }

fn lines_of(small: [SmallLine]) -> List<Line> {
  List.filled_by(small.size, i => {
    it = small[i]
    line_of(
      i,
      it.kind,
      Volume(it.gallons),
      units.UsdPerGallon(it.price),
      it.from,
      it.from + it.days - 1,
    )
  })
}

fn deliveries_of(by_day: [(Few, Few)]) -> List<Delivery> {
  by_day.map(((day, gallons)) => Delivery { day: january(day), gallons: Volume(gallons) })
}

fn is_used_before(a: Line, b: Line) -> Bool {
  if a.ends_on != b.ends_on { return a.ends_on < b.ends_on }
  if a.kind != b.kind { return a.kind == :fixed }
  if a.price != b.price { return a.price < b.price }
  a.id < b.id
}

test "the split agrees with handing out one gallon at a time" (
  small: List<SmallLine>,
  drops: List<(Few, Few)>,
) {
  (lines, by_day) = (lines_of(small), drops.sorted())
  splits = split(lines, deliveries_of(by_day))
  var used = List.filled(lines.size, 0)
  for i, (day, gallons) in by_day {
    var expected = List<Int?>()
    for _ in 0..gallons {
      var best: Int? = none
      for k, line in lines {
        if used[k] == small[k].gallons or not (line.starts_on.day <= day <= line.ends_on.day) {
          continue
        }

        if best is some(other) and is_used_before(lines[other], line) { continue }
        best = k
      }

      if best is some(k) { used[k] += 1 }
      expected.push(best)
    }

    expect splits[i].flat_map(
      portion => List.filled(portion.gallons.to_int(:down), portion.line?.id)
    ) == expected
  }
}

type FewDrops = List<(Few, Few)> where it.size <= 8

// This knows nothing of the order. If some deliveries come to more than all the lines that could
// serve them, then that excess has to be bought at market, however the lines are used.
test "no other use of the lines would leave fewer gallons to buy at market" (
  small: List<SmallLine>,
  drops: FewDrops,
) {
  (lines, deliveries) = (lines_of(small), deliveries_of(drops.sorted()))
  var unavoidable: Volume = 0
  for subset in 0..(1 << deliveries.size) {
    var chosen = List<Delivery>()
    for i, delivery in deliveries {
      if ((subset >> i) & 1) == 1 { chosen.push(delivery) }
    }

    serving = lines.filter(line => chosen.any(it => line.starts_on <= it.day <= line.ends_on))
    excess = chosen.sum(it => Volume(it.gallons)) - serving.sum(line => Volume(line.gallons))
    unavoidable = max(unavoidable, excess)
  }

  expect at_market(lines, deliveries).sum() == unavoidable
}
