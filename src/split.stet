// Splits a member's deliveries across their contract lines, and prices each portion.
part proofs/split

import json { Json }
import sql { Row }
import time { Date }
import ./units { Gallons, Price, Usd, Volume }

pub type Kind = fixed | capped
pub Kind is Json
pub Kind is Row

// `price` is the fixed price, or the cap. Both dates are included.
pub data Line {
  id: Int,
  kind: Kind,
  gallons: Gallons,
  price: Price,
  starts_on: Date,
  ends_on: Date,
}

pub Line is Row

pub data Delivery { day: Date, gallons: Gallons }

// The part of a delivery that one line covers. With no line, it's bought on the open market.
pub data Portion { line: Line?, gallons: Gallons }

fn Line.covers(self, day: Date) -> Bool { @starts_on <= day and day <= @ends_on }

// The order of NOTES.md: the soonest to end, fixed before capped, the lower price, the older line.
spec fn goes_before(a: Line, b: Line) -> Bool {
  if a.ends_on != b.ends_on { return a.ends_on < b.ends_on }
  if a.kind != b.kind { return a.kind == :fixed }
  if a.price != b.price { return a.price < b.price }
  a.id < b.id
}

// The line that ends soonest goes first, so that the fewest gallons lapse.
pub fn in_order_of_use(lines: [Line]) -> List<Line> {
  claim is_permutation(result, lines)
  claim every i in 0..result.size {
    every j in 0..i { not goes_before(result[i], result[j]) }
  }

  lines.sorted_by(line => (line.ends_on, Int(line.kind), line.price, line.id))
}

// So it doesn't matter in what order the database returns them.
pub proof fn has_one_order(lines: [Line], reread: [Line]) {
  require is_permutation(lines, reread), lines.all_distinct(line => line.id)
  claim in_order_of_use(reread) == in_order_of_use(lines)

  (a, b) = (in_order_of_use(reread), in_order_of_use(lines))
  permutation_sorted(a, b, (x, y) => goes_before(x, y))
}

spec fn are_distinct(lines: [Line]) -> Bool {
  every i in 0..lines.size {
    every j in 0..i { lines[i].id != lines[j].id }
  }
}

// These two count in tenths of a gallon.
spec fn drawn(portions: [Portion], line: Line) -> Int {
  portions.sum(portion => if portion.line == some(line) { portion.gallons.units } else { 0 })
}

spec fn drawn_in_all(splits: [List<Portion>], line: Line) -> Int {
  splits.sum(portions => drawn(portions, line))
}

// Each gallon is in one portion, and each portion's line is one of these, in force on that day.
spec fn is_split_of(portions: [Portion], delivery: Delivery, lines: [Line]) -> Bool {
  portions.sum(portion => portion.gallons.units) == delivery.gallons.units
    and every portion in portions {
      if portion.line is some(line) {
        lines.has(line) and line.starts_on <= delivery.day and delivery.day <= line.ends_on
      }
    }
}

spec fn reaches_market(portions: [Portion]) -> Bool {
  any portion in portions { portion.line is none }
}

spec fn passes_over(portions: [Portion], line: Line) -> Bool {
  any portion in portions { portion.line is some(used) and goes_before(line, used) }
}

// What one delivery takes from each of these lines in turn, after the `earlier` ones.
spec fn protected_part(ordered: [Line], earlier: [List<Portion>], delivery: Delivery) -> [Portion] {
  line = ordered.last() else return []
  so_far = protected_part(ordered[..ordered.size - 1], earlier, delivery)
  tenths = min(unmet(delivery, so_far), line.gallons.units - drawn_in_all(earlier, line))
  if tenths <= 0 or not line.covers(delivery.day) { return so_far }
  so_far + [Portion { line, gallons: Volume.units(tenths) }]
}

spec fn unmet(delivery: Delivery, portions: [Portion]) -> Int {
  delivery.gallons.units - portions.sum(portion => portion.gallons.units)
}

spec fn next_split(ordered: [Line], earlier: [List<Portion>], delivery: Delivery) -> [Portion] {
  protected = protected_part(ordered, earlier, delivery)
  rest = unmet(delivery, protected)
  if rest <= 0 {
    protected
  } else {
    protected + [Portion { line: none, gallons: Volume.units(rest) }]
  }
}

// The splits if each ticket came on the day of its delivery, and was never looked at again.
pub spec fn on_time(ordered: [Line], deliveries: [Delivery]) -> [List<Portion>] {
  claim result.size == deliveries.size

  last = deliveries.last() else return []
  earlier = on_time(ordered, deliveries[..deliveries.size - 1])
  earlier + [next_split(ordered, earlier, last)]
}

pub proof fn later_deliveries_change_nothing(ordered: [Line], deliveries: [Delivery], count: Int) {
  require 0 <= count <= deliveries.size
  claim on_time(ordered, deliveries[..count]) == on_time(ordered, deliveries)[..count]
}

// Returns the portions of each delivery.
pub fn split(lines: [Line], deliveries: [Delivery]) -> List<List<Portion>> {
  require every i in 0..lines.size {
    every j in 0..i { lines[i].id != lines[j].id }
  }

  require every i in 1..deliveries.size { deliveries[i - 1].day <= deliveries[i].day }

  claim result.size == deliveries.size
  claim result == on_time(in_order_of_use(lines), deliveries)
  claim every i in 0..result.size { is_split_of(result[i], deliveries[i], lines) }

  // No line gives more than was bought.
  claim every line in lines { drawn_in_all(result, line) <= line.gallons.units }

  // A delivery reaches the market only if it and those before it have used up each eligible line.
  claim every i in 0..result.size {
    every line in lines {
      if reaches_market(result[i])
          and line.starts_on <= deliveries[i].day
          and deliveries[i].day <= line.ends_on {
        drawn_in_all(result[..i + 1], line) == line.gallons.units
      }
    }
  }

  // Nor does it use a line before each eligible one that goes ahead of it is used up.
  claim every i in 0..result.size {
    every line in lines {
      if passes_over(result[i], line)
          and line.starts_on <= deliveries[i].day
          and deliveries[i].day <= line.ends_on {
        drawn_in_all(result[..i + 1], line) == line.gallons.units
      }
    }
  }

  ordered = in_order_of_use(lines)
  var left: List<Volume> = ordered.map(line => Volume.units(line.gallons.units))
  var splits = List<List<Portion>>()
  for at, delivery in deliveries {
    invariant splits.size == at and left.size == ordered.size
    invariant every k in 0..ordered.size {
      left[k] >= 0 and left[k].units == ordered[k].gallons.units - drawn_in_all(splits, ordered[k])
    }

    invariant splits == on_time(ordered, deliveries[..at])

    splits.push(draw(ordered, edit left, delivery, proof_only(splits)))
  }

  splits
}

// Takes one delivery from the lines in turn. `left` has the gallons that remain on each.
fn draw(
  lines: [Line],
  edit left: [Volume],
  delivery: Delivery,
  earlier: ProofOnly<List<List<Portion>>>,
) -> List<Portion> {
  proved require left.size == lines.size and are_distinct(lines)
  proved require every gallons in left { gallons >= 0 }
  proved require every i in 0..lines.size {
    every j in 0..i { not goes_before(lines[i], lines[j]) }
  }

  proved require every k in 0..lines.size {
    left[k].units == lines[k].gallons.units - drawn_in_all(earlier, lines[k])
  }

  claim result == next_split(lines, earlier, delivery)
  claim is_split_of(result, delivery, lines)
  claim every k in 0..lines.size {
    left[k] >= 0 and left[k].units == (old left)[k].units - drawn(result, lines[k])
  }

  claim if reaches_market(result) {
    every k in 0..lines.size {
      if lines[k].covers(delivery.day) { left[k] == 0 }
    }
  }

  claim every k in 0..lines.size {
    if passes_over(result, lines[k]) and lines[k].covers(delivery.day) { left[k] == 0 }
  }

  var portions = List<Portion>(), rest: Volume = delivery.gallons
  for at, line in lines {
    invariant 0 <= rest <= delivery.gallons
    invariant portions == protected_part(lines[..at], earlier, delivery)
    invariant every k in at..lines.size { left[k] == (old left)[k] }
    invariant portions.sum(portion => portion.gallons.units) + rest.units == delivery.gallons.units

    invariant every k in 0..at {
      if rest > 0 and lines[k].covers(delivery.day) { left[k] == 0 }
    }

    invariant every k in 0..lines.size {
      if passes_over(portions, lines[k]) and lines[k].covers(delivery.day) { left[k] == 0 }
    }

    gallons = min(rest, left[at])
    if gallons == 0 or not line.covers(delivery.day) { continue }
    portions.push(Portion { line, gallons })
    left[at] -= gallons
    rest -= gallons
  }

  if rest > 0 { portions.push(Portion { line: none, gallons: rest }) }
  portions
}

// ## Gallons at market

// These three count in tenths of a gallon, and include both dates.
pub spec fn delivered(deliveries: [Delivery], from: Date, to: Date) -> Int {
  deliveries.sum(it => if from <= it.day and it.day <= to { it.gallons.units } else { 0 })
}

pub spec fn protected(lines: [Line], from: Date, to: Date) -> Int {
  lines.sum(line => if from <= line.ends_on and line.starts_on <= to {
    line.gallons.units
  } else {
    0
  })
}

spec fn unprotected(portions: [Portion]) -> Int {
  portions.sum(portion => if portion.line is none { portion.gallons.units } else { 0 })
}

// Returns how much of each delivery would be bought on the open market.
pub fn at_market(lines: [Line], deliveries: [Delivery]) -> List<Volume> {
  claim result.size == deliveries.size
  claim every i in 0..result.size { 0 <= result[i].units <= deliveries[i].gallons.units }

  // What's delivered between two dates comes from the lines that are in force then, or the market.
  claim every from: Date {
    every to: Date {
      delivered(deliveries, from, to) <= protected(lines, from, to) + result.sum(it => it.units)
    }
  }

  // If their dates don't get in the way, only the excess is bought there.
  claim if every line in lines {
    every it in deliveries { line.starts_on <= it.day and it.day <= line.ends_on }
  } {
    result.sum(it => it.units)
      == max(deliveries.sum(it => it.gallons.units) - lines.sum(line => line.gallons.units), 0)
  }

  splits = split(lines, deliveries)
  gallons = splits.map(portions => market_part(portions))
  prove gallons.sum(it => it.units) == splits.sum(portions => unprotected(portions))
  prove every from: Date {
    every to: Date {
      delivered(deliveries, from, to)
        <= protected(lines, from, to) + splits.sum(portions => unprotected(portions))
    }
  } by {
    window_is_bounded(lines, deliveries, splits, from, to)
  }

  proof totals_agree(lines, deliveries, splits)
  spec first = splits.find_where(portions => reaches_market(portions))
  prove if first is none { splits.sum(portions => unprotected(portions)) == 0 } by {
    prove every portions in splits { unprotected(portions) == 0 }
  }

  prove if first is some(i) {
    every line in lines {
      drawn_in_all(splits[..i + 1], line) <= drawn_in_all(splits, line)
    }
  }

  prove if first is some(i) {
    every line in lines {
      if line.covers(deliveries[i].day) { drawn_in_all(splits, line) == line.gallons.units }
    }
  }

  gallons
}

fn market_part(portions: [Portion]) -> Volume {
  claim result.units == unprotected(portions)

  portions.filter(portion => portion.line is none).sum(portion => Volume(portion.gallons))
}

// ## Prices

pub type Basis = fixed | capped | market
pub Basis is Json
pub Basis is Row

pub data Charge { basis: Basis, line_id: Int?, gallons: Gallons, price: Price, amount: Usd }
pub Charge is Json { writes_null = true }
pub Charge is Row

pub fn Portion.charge(self, day_price: Price) -> Charge {
  claim result.gallons == @gallons and result.amount == units.cost(@gallons, result.price)
  claim result.line_id == @line?.id
  claim if @line is none { result.basis == :market and result.price == day_price }
  claim if @line is some(line) and line.kind == :fixed {
    result.basis == :fixed and result.price == line.price
  }

  claim if @line is some(line) and line.kind == :capped {
    result.basis == :capped
      and result.price <= line.price
      and result.price <= day_price
      and (result.price == line.price or result.price == day_price)
  }

  // However high the market goes, a protected gallon costs no more than the member agreed to.
  claim if @line is some(line) { result.amount <= units.cost(@gallons, line.price) }

  (basis, price): (Basis, Price) = match @line {
    none => (:market, day_price)
    some(line) => match line.kind {
      :fixed => (:fixed, line.price)
      :capped => (:capped, min(line.price, day_price))
    }
  }

  Charge {
    basis,
    line_id: @line?.id,
    gallons: @gallons,
    price,
    amount: units.cost(@gallons, price),
  }
}
