// Why comparing records two at a time puts them all in one order.
part of ranking

proof fn leads_chain(a: Int, p: Int, b: Int, q: Int, c: Int, r: Int) {
  require p > 0, q > 0, r > 0

  spec first = lead(a, p, b, q)
  spec second = lead(b, q, c, r)
  claim if first <= 0 and second <= 0 {
    lead(a, p, c, r) <= 0 and (lead(a, p, c, r) == 0) == (first == 0 and second == 0)
  }

  prove lead(a, p, c, r) * q == first * r + second * p
}

// No two are better than each other, and if `a` is better than `c`, any third is worse than `a` or
// better than `c`.
proof fn records_are_ordered(rows: [Row]) {
  require every row in rows { games(row) > 0 }
  claim every a in rows {
    every b in rows { not (is_better(a, b) and is_better(b, a)) }
  }

  claim every a in rows {
    every b in rows {
      every c in rows { not is_better(a, c) or is_better(a, b) or is_better(b, c) }
    }
  } by {
    (p, q, r) = (games(a), games(b), games(c))
    leads_chain(3 * a.won + a.drawn, p, 3 * b.won + b.drawn, q, 3 * c.won + c.drawn, r)
    leads_chain(a.scored - a.conceded, p, b.scored - b.conceded, q, c.scored - c.conceded, r)
    leads_chain(a.scored, p, b.scored, q, c.scored, r)
  }
}

proof fn equals_are_a_tier(row: Row, rows: [Row]) {
  require rows.has(row), every each in rows { games(each) > 0 }
  claim is_tier(equals_of(row, rows), count_better(row, rows), rows)

  records_are_ordered(rows)
  prove every equal in equals_of(row, rows) {
    count_better(equal, rows) == count_better(row, rows)
      and equals_of(equal, rows) == equals_of(row, rows)
  } by {
    filter_same(
      rows,
      other => not is_better(other, equal) and not is_better(equal, other),
      other => not is_better(other, row) and not is_better(row, other),
    )
  }
}

pub proof fn better_is_above(rows: [Row]) {
  require every row in rows { games(row) > 0 }
  claim every a in rows {
    every b in rows {
      if is_better(a, b) {
        count_better(a, rows) + equals_of(a, rows).size <= count_better(b, rows)
      }
    }
  } by {
    records_are_ordered(rows)
    prove count_better(a, rows) + equals_of(a, rows).size
      == rows.count(other => not is_better(a, other))
  }
}

pub proof fn equals_fit(row: Row, rows: [Row]) {
  require are_distinct(rows.map(each => each.entrant))
  claim are_distinct(equals_of(row, rows).map(each => each.entrant))
  claim count_better(row, rows) + equals_of(row, rows).size <= rows.size

  if rows.last() is some(last) {
    rest = rows[..rows.size - 1]
    equals_fit(row, rest)
    prove every each in equals_of(row, rest) { rest.has(each) and each.entrant != last.entrant }
  }
}
