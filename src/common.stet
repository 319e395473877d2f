// Counts the pairs that have a stem of one of the commonest species, for a batch of forests at
// once. In a real forest, that's nearly all of the pairs.
//
// Each neighbor has a vector of 512 bits, which say for 32 forests and 16 species whether it's of
// that species in that forest. Adding up a list of neighbors is then 512 sums side by side. They're
// done as a circuit would, with one vector for each binary digit, in about two instructions for
// each neighbor. Only the totals are spread out into ordinary numbers, and added to the center's
// species.
part proofs/batch, proofs/digits

import masks
import ./neighbors {
  Block, Lists, Member, Neighbor, Page, Pass, Query, Share, are_members, group_size, has_number,
  label_at, most_neighbors, shares_of,
}
import ./packed { Totals, batch_size }
import ./pairs { AnyLabel, numbers }
import ./tiles

// This many species are common.
pub const species_limit = 16

const lanes = 2 * species_limit
const lane_bits = 16

// This many stems' labels are read from one forest before the next.
const members_at_once = 64

// Each half has a lane for each common species. In a neighbor's bits and in a sum's digits, a lane
// has a bit for each of 16 forests, and the halves are for the halves of the batch. In a tally, a
// lane is one forest's count, and the halves are for a pass's two distances.
type Vector = [u16; lanes]

const zero: Vector = [0; lanes]

// The binary digits of a job's sums, from the lowest.
const digit_count = 7
type Digits = [Vector; digit_count]

// Returns one forest's totals, for this many wanted species.
pub fn new_totals(species: Size, distances: Size) -> Totals {
  claim result.size() == cells_for(species, distances),
    every at in 0..result.size() { result.at(at) == 0 }

  Totals.new(distances.ceil_div(2) * species * lanes)
}

// This cell of a forest's totals has how many more pairs there are at distance `k` than at the one
// before. Both species take a turn as the centers, even if they're the same one.
pub fn cell(species: Size, common: Size, other: Size, k: Size) -> Size {
  claim result == cell_of(species, common, other, k)

  (k / 2 * species + other) * lanes + k % 2 * species_limit + common
}

pub spec fn cells_for(species: Int, distances: Int) -> Int {
  opaque
  (distances + 1) / 2 * species * lanes
}

pub spec fn cell_of(species: Int, common: Int, other: Int, k: Int) -> Int {
  opaque
  (k / 2 * species + other) * lanes + k % 2 * species_limit + common
}

// What a cell counts.
pub spec fn query_of(labels: [Int], species: Int, cell: Int) -> Query {
  opaque
  (row, lane) = (cell / lanes, cell % lanes)
  Query {
    labels,
    center: row % max(species, 1),
    neighbor: lane % species_limit,
    k: row / max(species, 1) * 2 + lane / species_limit,
  }
}

// Adds one block's pairs to the totals of each forest in a batch. `stems` has the size of each
// species that's wanted, and the label after those is for all the others.
pub fn count<L: AnyLabel + Plain>(
  lists: Lists,
  forests: [List<L>],
  stems: [Int],
  edit totals: [Totals],
) {
  require forests.size <= batch_size, totals.size == forests.size
  proved require stems.size > 0
  proved require every labels in forests {
    every species, size in stems { lists.block.centers_with(numbers(labels), species) <= size }
  }

  claim have_sizes_of(totals, old totals)
  claim every forest, each in totals {
    every at in 0..each.size() {
      each.at(at)
        == (old totals)[forest].at(at)
          + lists.growth(query_of(numbers(forests[forest]), stems.size, at))
    }
  }

  spec batch = Batch { block: lists.block, forests: forests.map(labels => numbers(labels)) }
  bits = species_bits(lists.neighbors, forests, proof_only(batch))
  centers = center_labels(lists.centers, forests, proof_only(batch))
  var tally = List.filled(stems.size + 1, [zero; batch_size])
  for done, pass in lists.passes {
    invariant every forest, each in totals {
      every at in 0..each.size() {
        query = query_of(batch.labels(forest), stems.size, at)
        each.at(at)
          == (old totals)[forest].at(at)
            + lists.passes[..done].sum(earlier => earlier.growth(lists.block, query))
      }
    }

    count_pass(pass, bits, centers, stems, proof_only(batch), edit tally, edit totals)
  }
}

inline fn count_pass<L: AnyLabel + Plain>(
  pass: Pass,
  bits: [Vector],
  centers: [[L; batch_size]],
  stems: [Int],
  batch: ProofOnly<Batch>,
  edit tally: [[Vector; batch_size]],
  edit totals: [Totals],
) {
  proved require batch.are_bits(bits), batch.are_centers(centers), batch.is_within(stems)
  proved require pass.is_bounded(),
    stems.size > 0,
    totals.size == batch.forests.size,
    is_clear(tally, stems.size)
  claim is_clear(tally, stems.size), have_sizes_of(totals, old totals)
  claim every forest, each in totals {
    every at in 0..each.size() {
      each.at(at)
        == (old totals)[forest].at(at)
          + pass.growth(batch.block, query_of(batch.labels(forest), stems.size, at))
    }
  } by {
    a_pass_fills_its_cells(batch, pass, stems.size, forest, at)
  }

  var unsettled = 0
  for done, page in pass.pages {
    invariant have_sizes_of(totals, old totals)
    invariant batch.bounds(tally, shares_of(pass.pages[..done]), pass, stems, unsettled)
    invariant batch.has_counted(
      shares_of(pass.pages[..done]),
      pass,
      stems.size,
      tally,
      old totals,
      totals,
    )

    unsettled += page.size
    if unsettled > u16.max_value() {
      // The other species have too few stems to fill a count in a whole pass.
      at_risk = stems.find_last_where(size => size * pass.longest > u16.max_value()) else -1
      settle(pass, stems.size, at_risk + 1, edit tally, edit totals)
      unsettled = page.size
    }

    prove batch.bounds(tally, shares_of(pass.pages[..done]), pass, stems, unsettled - page.size)
    prove batch.has_counted(
      shares_of(pass.pages[..done]),
      pass,
      stems.size,
      tally,
      old totals,
      totals,
    )
    spec before = tally
    add_page(page, bits, centers, batch, edit tally)
    proof page_is_counted(
      batch,
      pass,
      done,
      stems,
      unsettled - page.size,
      before,
      tally,
      old totals,
      totals,
    )
  }

  settle(pass, stems.size, stems.size, edit tally, edit totals)
}

// Sets each row to one member's label in each forest.
inline fn read_labels<L: AnyLabel + Plain>(
  members: [Member],
  forests: [List<L>],
  edit rows: [[L; batch_size]],
) {
  proved require members.size <= rows.size, forests.size <= batch_size
  claim every at, member in members {
    is_row(rows[at], forests.map(labels => numbers(labels)), member.stem)
  }

  (first, last) = (Int(members[0].stem), Int(members[members.size - 1].stem))
  for lane, forest in forests {
    invariant every i, each in members {
      every done in 0..lane { identical(forests[done].get(each.stem), some(rows[i][done])) }
    }

    for ahead in last..2 * last - first by 64 { forest.prefetch(ahead + 64) }
    for at, member in members { rows[at][lane] = forest[member.stem] }
  }
}

// Returns each center's label in each forest.
fn center_labels<L: AnyLabel + Plain>(
  members: [Member],
  forests: [List<L>],
  batch: ProofOnly<Batch>,
) -> List<[L; batch_size]> {
  proved require are_members(members, batch.block.centers, 0), forests.size <= batch_size
  proved require batch.forests == forests.map(labels => numbers(labels))
  claim batch.are_centers(result)

  var centers = List.filled(members.size, [forests[0][0]; batch_size])
  var rows = List.filled(members_at_once, [forests[0][0]; batch_size]), done: Size = 0
  while done < members.size {
    part = members[done..].first_items(members_at_once)
    read_labels(part, forests, edit rows)
    for at, member in part {
      invariant every i in 0..done + at {
        is_row(centers[members[i].number], batch.forests, members[i].stem)
      }

      centers[member.number] = rows[at]
    }

    done += part.size
  }

  centers
}

// Returns the bits of each neighbor. Those of neighbor 0, which is padding, are all clear.
simd fn species_bits<L: AnyLabel + Plain>(
  members: [Member],
  forests: [List<L>],
  batch: ProofOnly<Batch>,
) -> List<Vector> {
  proved require are_members(members, batch.block.neighbors, 1), forests.size <= batch_size
  proved require batch.forests == forests.map(labels => numbers(labels))
  claim batch.are_bits(result)

  var bits = List.filled(most_neighbors + 1, zero)
  var rows = List.filled(members_at_once, [forests[0][0]; batch_size]), done: Size = 0
  while done < members.size {
    part = members[done..].first_items(members_at_once)
    read_labels(part, forests, edit rows)
    for at, member in part {
      invariant batch.has_bits(bits, members, done + at)

      set_bits(rows[at], edit bits[member.number])
    }

    done += part.size
  }

  bits
}

inline fn set_bits<L: AnyLabel + Plain>(labels: [L; batch_size], edit vector: Vector) {
  claim every forest in 0..batch_size {
    every species in 0..species_limit {
      bit_of(vector[forest / lane_bits * species_limit + species], forest % lane_bits)
        == Int(labels[forest].number() == species)
    }
  }

  for species in 0..species_limit {
    invariant every forest in 0..batch_size {
      every done in 0..species {
        bit_of(vector[forest / lane_bits * species_limit + done], forest % lane_bits)
          == Int(labels[forest].number() == done)
      }
    }

    has_it = masks.bitmask_x32(forest => labels[forest].number() == u32(species))
    vector[species] = u16.wrap(has_it)
    vector[species_limit + species] = u16(has_it >> lane_bits)
  }
}

// The tally is by the center's species and then by forest.
simd fn add_page<L: AnyLabel + Plain>(
  page: Page,
  bits: [Vector],
  centers: [[L; batch_size]],
  batch: ProofOnly<Batch>,
  edit tally: [[Vector; batch_size]],
) {
  require bits.size == most_neighbors + 1
  proved require batch.are_bits(bits), batch.are_centers(centers), batch.forests.size <= batch_size
  claim batch.has_added(page.shares, old tally, tally)

  var start: Size = 0
  for at, job in page.jobs {
    invariant start == neighbors.laid_out(page.shares[..at]).size
    invariant batch.has_added(page.shares[..at], old tally, tally)

    proof neighbors.share_is_laid_out(page.shares, at)
    middle = start + Int(job.groups[0]) * group_size
    end = middle + Int(job.groups[1]) * group_size
    nearer = sum(page.neighbors[start..middle], bits)
    further = sum(page.neighbors[middle..end], bits)
    start = end

    // The lists come from main memory, at up to five cache lines for a usual job.
    for line in 0..5 { page.neighbors.prefetch(end + 512 + 32 * line) }

    spec before = tally
    add_sums(nearer, further, centers[job.center][..], edit tally)
    prove every species in 0..tally.size {
      every forest in 0..batch.forests.size {
        every lane in 0..lanes {
          tally[species][forest][lane]
            == (
              before[species][forest][lane] + batch.found([page.shares[at]], species, forest, lane)
            ) % 65_536
        }
      }
    } by {
      sums_are_found(batch, bits, page.shares[at], nearer, further, species, forest, lane)
    }

    proof one_more_job(batch, page.shares, at, old tally, before, tally)
  }
}

// Adds a job's sums for its two distances to its center's species in each forest.
inline fn add_sums<L: AnyLabel + Plain>(
  nearer: Digits,
  further: Digits,
  labels: [L],
  edit tally: [[Vector; batch_size]],
) {
  proved require labels.size == batch_size
  claim every species in 0..tally.size {
    every forest in 0..batch_size {
      every lane in 0..lanes {
        tally[species][forest][lane]
          == (
            (old tally)[species][forest][lane]
              + if labels[forest].number() == species {
                sum_for(nearer, further, forest, lane)
              } else {
                0
              }
          ) % 65_536
      }
    }
  }

  add_digits(join_halves(nearer, further, 0), labels, 0, edit tally)
  add_digits(join_halves(nearer, further, species_limit), labels, lane_bits, edit tally)
}

inline fn sum(list: [Neighbor], bits: [Vector]) -> Digits {
  proved require list.size % group_size == 0, list.size < 1 << digit_count
  claim are_sums(result, list, bits)

  var digits = [zero; digit_count]
  if list.size < group_size { return digits }

  // Adding the first group to digits that are known to be 0 takes fewer instructions.
  add_group(list[..group_size], bits, edit digits)
  for first in 1..list.size / group_size {
    add_group(list.chunk(first, group_size), bits, edit digits)
  }

  digits
}

inline fn add_group(group: [Neighbor], bits: [Vector], edit digits: Digits) {
  proved require group.size == group_size
  proved require every lane in 0..lanes {
    every bit in 0..lane_bits { sum_at(digits, lane, bit) + group_size < 1 << digit_count }
  }

  claim every lane in 0..lanes {
    every bit in 0..lane_bits {
      sum_at(digits, lane, bit) == sum_at(old digits, lane, bit) + having(group, bits, lane, bit)
    }
  } by {
    a_group_has_eight(group, bits, lane, bit)
  }

  (ones_a, twos_a) = add_three(digits[0], bits[group[0]], bits[group[1]])
  (ones_b, twos_b) = add_three(bits[group[2]], bits[group[3]], bits[group[4]])
  (ones_c, twos_c) = add_three(bits[group[5]], bits[group[6]], bits[group[7]])
  (ones, twos_d) = add_three(ones_a, ones_b, ones_c)
  (twos_e, fours_a) = add_three(twos_a, twos_b, twos_c)
  (twos, fours_b) = add_three(digits[1], twos_d, twos_e)
  (fours, eights) = add_three(digits[2], fours_a, fours_b)
  (digits[0], digits[1], digits[2]) = (ones, twos, fours)

  var carry = copy eights
  for digit in 3..digit_count {
    (digits[digit], carry) = add_three(digits[digit], carry, zero)
  }
}

// Returns the low and high digits of each sum of three bits. The high one is worked out from the
// low one, since `a` can then be overwritten, which saves copying it.
inline fn add_three(a: Vector, b: Vector, c: Vector) -> (Vector, Vector) {
  claim every lane in 0..lanes {
    every bit in 0..lane_bits {
      bit_of(result.0[lane], bit) + 2 * bit_of(result.1[lane], bit)
        == bit_of(a[lane], bit) + bit_of(b[lane], bit) + bit_of(c[lane], bit)
    }
  } by {
    three_bits_add_up(a[lane], b[lane], c[lane], result.0[lane], result.1[lane], bit)
  }

  var low = zero, high = zero
  for lane in 0..lanes {
    low[lane] = a[lane] ^ b[lane] ^ c[lane]
    high[lane] = (b[lane] & c[lane]) | (~low[lane] & (b[lane] | c[lane]))
  }

  (low, high)
}

// Puts the same half of two distances' sums side by side.
inline fn join_halves(nearer: Digits, further: Digits, first_lane: Size) -> Digits {
  proved require first_lane <= species_limit
  claim every digit in 0..digit_count {
    every lane in 0..species_limit {
      result[digit][lane] == nearer[digit][first_lane + lane]
        and result[digit][species_limit + lane] == further[digit][first_lane + lane]
    }
  }

  var joined = [zero; digit_count]
  for digit in 0..digit_count {
    for lane in 0..lanes {
      source = first_lane + lane % species_limit
      joined[digit][lane] = if lane < species_limit {
        nearer[digit][source]
      } else {
        further[digit][source]
      }
    }
  }

  joined
}

// Adds the sums of 16 forests to their center's species.
inline fn add_digits<L: AnyLabel + Plain>(
  digits: Digits,
  labels: [L],
  first: Size,
  edit tally: [[Vector; batch_size]],
) {
  proved require labels.size == batch_size, first <= lane_bits
  claim every species in 0..tally.size {
    every forest in 0..batch_size {
      every lane in 0..lanes {
        is_added = first <= forest < first + lane_bits and labels[forest].number() == species
        tally[species][forest][lane]
          == (
            (old tally)[species][forest][lane]
              + if is_added { sum_at(digits, lane, forest - first) } else { 0 }
          ) % 65_536
      }
    }
  }

  rows = spread(digits)
  for row in 0..8 {
    invariant every species in 0..tally.size {
      every forest in 0..batch_size {
        every lane in 0..lanes {
          is_done = first <= forest < first + row or first + 8 <= forest < first + 8 + row
          tally[species][forest][lane]
            == if is_done and labels[forest].number() == species {
              ((old tally)[species][forest][lane] + sum_at(digits, lane, forest - first)) % 65_536
            } else {
              Int((old tally)[species][forest][lane])
            }
        }
      }
    }

    add_bytes(rows[row], 0, edit tally[labels[first + row].number()][first + row])
    add_bytes(rows[row], 8, edit tally[labels[first + row + 8].number()][first + row + 8])
  }
}

// Gathers the sums' digits in twos, fours and eights, until each lane has the sums of two forests
// as its bytes.
inline fn spread(digits: Digits) -> [Vector; 8] {
  claim every row in 0..8 {
    every lane in 0..lanes {
      byte_of(result[row][lane], 0) == sum_at(digits, lane, row)
        and byte_of(result[row][lane], 8) == sum_at(digits, lane, row + 8)
    }
  }

  var rows = [zero; 8]
  for digit in 0..digit_count { rows[digit] = digits[digit] }
  spec ones = rows
  weave(edit rows, 1, 0x5555)
  spec twos = rows
  weave(edit rows, 2, 0x3333)
  spec fours = rows
  weave(edit rows, 4, 0x0f0f)
  prove every row in 0..8 {
    every lane in 0..lanes {
      byte_of(rows[row][lane], 0) == sum_at(digits, lane, row)
        and byte_of(rows[row][lane], 8) == sum_at(digits, lane, row + 8)
    }
  } by {
    bytes_are_sums(digits, ones, twos, fours, rows, lane, row)
    bytes_are_sums(digits, ones, twos, fours, rows, lane, row + 8)
  }

  rows
}

// Swaps each odd field of a row with the even one below it, in the row that's `width` further on.
inline fn weave(edit rows: [Vector; 8], width: Size, even_fields: u16) {
  proved require are_fields(width, even_fields)
  claim is_woven(old rows, rows, width, even_fields)

  for pair in 0..4 {
    invariant every each in 0..8 {
      every lane in 0..lanes {
        rows[each][lane]
          == if pair_of(each, width) < pair {
            woven(old rows, width, even_fields, each, lane)
          } else {
            (old rows)[each][lane]
          }
      }
    }

    row = pair / width * 2 * width + pair % width
    proof a_pair_has_two_rows(pair, width)
    spec before = rows
    for lane in 0..lanes {
      invariant every each in 0..8 {
        every at in 0..lanes {
          rows[each][at]
            == if pair_of(each, width) == pair and at < lane {
              woven(old rows, width, even_fields, each, at)
            } else {
              before[each][at]
            }
        }
      }

      (a, b) = (rows[row][lane], rows[row + width][lane])
      rows[row][lane] = (a & even_fields) | ((b <<% width) & ~even_fields)
      rows[row + width][lane] = ((a >> width) & even_fields) | (b & ~even_fields)
    }
  }
}

// No count that's wanted wraps, since a tally is settled before it can fill.
inline fn add_bytes(sums: Vector, shift: Size, edit counts: Vector) {
  proved require shift == 0 or shift == 8
  claim every lane in 0..lanes {
    counts[lane] == ((old counts)[lane] + byte_of(sums[lane], shift)) % 65_536
  }

  for lane in 0..lanes { counts[lane] +%= (sums[lane] >> shift) & 0xff }
}

// Empties the first `rows` species' tallies into the totals.
simd fn settle(
  pass: Pass,
  species: Size,
  rows: Size,
  edit tally: [[Vector; batch_size]],
  edit totals: [Totals],
) {
  require rows <= tally.size
  proved require totals.size <= batch_size
  claim is_clear(tally, rows),
    every other in rows..tally.size { tally[other] == (old tally)[other] }
  claim have_sizes_of(totals, old totals)
  claim every forest, each in totals {
    has_settled(pass, species, old tally, rows, forest, (old totals)[forest], each)
  }

  (first, amount) = (cell(species, 0, 0, 2 * pass.distance_pair), pass.change.amount)
  for forest in 0..totals.size {
    next = (forest + 1) % totals.size
    for other in 0..rows {
      invariant every at, each in totals {
        done = if at < forest { rows } else if at == forest { other } else { 0 }
        has_settled(pass, species, tally, done, at, (old totals)[at], each)
      }

      totals[next].prefetch(first + other * lanes)
      totals[forest].add_row(first + other * lanes, tally[other][forest], amount)
    }
  }

  tally[..rows].fill([zero; batch_size])
}
