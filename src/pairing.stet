// Chooses which of the ends along an edge to join.
part of drawing

// Pairs two sorted lists, one road or river at a time.
fn pair_up(firsts: [Crossing], seconds: [Crossing]) -> Seam {
  proved require is_in_order(firsts), is_in_order(seconds)
  claim is_seam_of(firsts, seconds, result)

  var joins = List<Join>(), loose_ends = List<Crossing>(), i = 0, j = 0
  while i < firsts.size and j < seconds.size {
    invariant has_only_right_joins(firsts[..i], seconds[..j], joins)
    invariant has_every_end(firsts[..i], seconds[..j], joins, loose_ends)
    invariant 2 * joins.size + loose_ends.size == i + j
    invariant are_out_of_reach(firsts[..i], seconds[j..])
    invariant are_out_of_reach(firsts[i..], seconds[..j])

    lowest = if firsts[i].rank() < seconds[j].rank() { firsts[i] } else { seconds[j] }
    next_i = end_of_line(firsts, i, lowest)
    next_j = end_of_line(seconds, j, lowest)
    seam = pair_one_line(firsts[i..next_i], seconds[j..next_j])
    joins.append(take seam.joins)
    loose_ends.append(take seam.loose_ends)
    i = next_i
    j = next_j
  }

  loose_ends.extend(firsts[i..])
  loose_ends.extend(seconds[j..])
  Seam { joins, loose_ends }
}

fn Crossing.is_of_same_line(self, other: Crossing) -> Bool {
  @kind == other.kind and @id == other.id
}

// Returns the first position from `start` on whose end isn't of the same line as `sample`.
fn end_of_line(ends: [Crossing], start: Size, sample: Crossing) -> Size {
  require start <= ends.size
  claim start <= result <= ends.size
  claim every at in start..result { ends[at].is_of_same_line(sample) }
  claim result == ends.size or not ends[result].is_of_same_line(sample)

  var at = start
  while at < ends.size and ends[at].is_of_same_line(sample) { at += 1 }
  at
}

fn pair_one_line(firsts: [Crossing], seconds: [Crossing]) -> Seam {
  proved require is_in_order(firsts), is_in_order(seconds)
  proved require every one in firsts {
    every other in seconds { one.is_of_same_line(other) }
  }

  claim is_seam_of(firsts, seconds, result)

  best = best_pairings(firsts, seconds)
  var joins = List<Join>(), loose_ends = List<Crossing>(), i = 0, j = 0
  while i < firsts.size and j < seconds.size {
    invariant has_only_right_joins(firsts[..i], seconds[..j], joins)
    invariant has_every_end(firsts[..i], seconds[..j], joins, loose_ends)
    invariant 2 * joins.size + loose_ends.size == i + j
    invariant are_untangled(joins)
    invariant misses_no_join(firsts[..i], seconds[..j], joins)

    // An end is only left loose within reach of ends that the best pairing can't do without.
    invariant every a in 0..i {
      every b in j..seconds.size {
        if could_join(firsts[a], seconds[b]) and not any join in joins { join.first == firsts[a] } {
          best[i][j].joins > best[i][j + 1].joins
        }
      }
    }

    invariant every b in 0..j {
      every a in i..firsts.size {
        if could_join(firsts[a], seconds[b])
            and not any join in joins { join.second == seconds[b] } {
          best[i][j].joins > best[i + 1][j].joins
        }
      }
    }

    match best[i][j].choice {
      :join => {
        joins.push(Join { first: firsts[i], second: seconds[j] })
        i += 1
        j += 1
      }
      :leave_first => {
        loose_ends.push(firsts[i])
        i += 1
      }
      :leave_second => {
        loose_ends.push(seconds[j])
        j += 1
      }
    }
  }

  loose_ends.extend(firsts[i..])
  loose_ends.extend(seconds[j..])
  Seam { joins, loose_ends }
}

// What to do with the next end on each side.
type Choice = join | leave_first | leave_second

// How a pairing begins, how many joins it has, and what their gaps add up to.
data Pairing { choice: Choice, joins: Int, gaps: Int }

fn Pairing.is_better_than(self, other: Pairing) -> Bool {
  @joins > other.joins or (@joins == other.joins and @gaps < other.gaps)
}

// `result[i][j]` is the best pairing of `firsts[i..]` with `seconds[j..]`. A line has fewer than
// 1000 ends on a side, since they're all in different places.
fn best_pairings(firsts: [Crossing], seconds: [Crossing]) -> List<List<Pairing>> {
  claim has_shape(result, firsts.size, seconds.size)
  claim every i in 0..firsts.size {
    every j in 0..seconds.size { follows(result, i, j, firsts[i].offset - seconds[j].offset) }
  }

  no_joins = Pairing { choice: :leave_first, joins: 0, gaps: 0 }
  var best = List.filled(firsts.size + 1, List.filled(seconds.size + 1, no_joins))
  for i in reverse 0..firsts.size {
    invariant every a in i..firsts.size {
      every b in 0..seconds.size { follows(best, a, b, firsts[a].offset - seconds[b].offset) }
    }

    for j in reverse 0..seconds.size {
      invariant has_shape(best, firsts.size, seconds.size)
      invariant every b in j..seconds.size {
        follows(best, i, b, firsts[i].offset - seconds[b].offset)
      }

      lead = firsts[i].offset - seconds[j].offset
      best[i][j] = choose(lead, best[i + 1][j], best[i][j + 1], best[i + 1][j + 1])
    }
  }

  best
}

// `lead` is how much further along the edge the first end is than the second. The rest are the best
// pairings of what's left without the first, without the second and without both.
fn choose(lead: Int, no_first: Pairing, no_second: Pairing, neither: Pairing) -> Pairing {
  leaving_first = Pairing { ..no_first, choice: :leave_first }
  leaving_second = Pairing { ..no_second, choice: :leave_second }
  if lead < -tolerance { return leaving_first }
  if lead > tolerance { return leaving_second }

  var best = Pairing { choice: :join, joins: neither.joins + 1, gaps: neither.gaps + lead.abs() }
  if leaving_first.is_better_than(best) { best = leaving_first }
  if leaving_second.is_better_than(best) { best = leaving_second }
  best
}

// ## Terms for the claims

spec fn is_seam_of(firsts: [Crossing], seconds: [Crossing], seam: Seam) -> Bool {
  has_only_right_joins(firsts, seconds, seam.joins)
    and has_every_end(firsts, seconds, seam.joins, seam.loose_ends)
    and 2 * seam.joins.size + seam.loose_ends.size == firsts.size + seconds.size
    and are_untangled(seam.joins)
    and misses_no_join(firsts, seconds, seam.joins)
}

spec fn has_only_right_joins(firsts: [Crossing], seconds: [Crossing], joins: [Join]) -> Bool {
  every join in joins {
    firsts.has(join.first) and seconds.has(join.second) and could_join(join.first, join.second)
  }
}

spec fn has_every_end(
  firsts: [Crossing],
  seconds: [Crossing],
  joins: [Join],
  loose_ends: [Crossing],
) -> Bool {
  (every end in firsts {
    loose_ends.has(end) or any join in joins { join.first == end }
  })
    and every end in seconds {
      loose_ends.has(end) or any join in joins { join.second == end }
    }
}

spec fn misses_no_join(firsts: [Crossing], seconds: [Crossing], joins: [Join]) -> Bool {
  every one in firsts {
    every other in seconds {
      if could_join(one, other) { is_either_joined(joins, one, other) }
    }
  }
}

spec fn are_out_of_reach(firsts: [Crossing], seconds: [Crossing]) -> Bool {
  every one in firsts {
    every other in seconds { not could_join(one, other) }
  }
}

// The table has a last row and a last column for when one side has no ends left.
spec fn has_shape(best: [List<Pairing>], rows: Int, columns: Int) -> Bool {
  0 <= rows
    and 0 <= columns
    and best.size == rows + 1
    and (every row in best { row.size == columns + 1 and row[columns].joins == 0 })
    and every pairing in best[rows] { pairing.joins == 0 }
}

// A choice has the joins of what it leads to, and never fewer than joining the two ends would give.
spec fn follows(best: [List<Pairing>], i: Int, j: Int, lead: Int) -> Bool {
  joins = best[i][j].joins
  joins >= 0
    and (if -10 <= lead <= 10 { joins > best[i + 1][j + 1].joins })
    and match best[i][j].choice {
      :join => -10 <= lead <= 10 and joins == best[i + 1][j + 1].joins + 1
      :leave_first => lead <= 10 and joins == best[i + 1][j].joins
      :leave_second => lead >= -10 and joins == best[i][j + 1].joins
    }
}
