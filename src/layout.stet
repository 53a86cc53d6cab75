// Spreads things along rows, so that the links between neighboring rows are short and seldom cross.
import random

pub data Slot { row: Size, width: F64 }

// `lower` is a slot in the row below `upper`. A stiffer link is pulled harder toward the vertical.
pub data Link { upper: Size, lower: Size, stiffness: F64 }

data Tie { other: Size, stiffness: F64 }

// `rows` has each row's slots from left to right, and `places` has each slot's index in its row.
type Layout {
  rows: List<List<Size>>,
  places: List<Size>,
  above: List<List<Tie>>,
  below: List<List<Tie>>,
}

const ordering_sweeps = 16
const spacing_sweeps = 120

// The rows start in depth-first order, which keeps the slots of each tree together. The seed
// chooses among such orders.
fn Layout.new(slots: [Slot], links: [Link], seed: u64) -> Layout {
  var layout = Layout {
    rows: List.filled(slots.map(slot => slot.row + 1).max() else 0, []),
    places: List.filled(slots.size, 0),
    above: List.filled(slots.size, []),
    below: List.filled(slots.size, []),
  }

  for link in links {
    layout.below[link.upper].push(Tie { other: link.lower, stiffness: link.stiffness })
    layout.above[link.lower].push(Tie { other: link.upper, stiffness: link.stiffness })
  }

  var is_placed = List.filled(slots.size, false)
  var pending = List.filled_by(slots.size, slot => Size(slot)), rng = random.new(seed)
  rng.shuffle(edit pending)
  while pending.pop() is some(slot) {
    if is_placed[slot] { continue }
    is_placed[slot] = true
    layout.places[slot] = layout.rows[slots[slot].row].size
    layout.rows[slots[slot].row].push(slot)
    var ties = layout.above[slot] + layout.below[slot]
    rng.shuffle(edit ties)
    for tie in ties { pending.push(tie.other) }
  }

  layout
}

fn Layout.crossings(self) -> Int {
  var total = 0
  for row in @rows {
    var ends = List<Size>()  // The lower ends of the links so far, in order.
    for slot in row {
      for end in @below[slot].map(tie => @places[tie.other]).sorted() {
        at = ends.partition_point(earlier => earlier <= end)
        total += ends.size - at
        ends.insert(at, end)
      }
    }
  }

  total
}

// Sorts a row by the mean place of each slot's neighbors on one side. A slot with none stays put.
fn Layout.sort_row(edit self, row: Size, is_by_above: Bool) {
  var means = List<(F64, Size)>()
  for slot in @rows[row] {
    ties = if is_by_above { @above[slot][..] } else { @below[slot][..] }
    if ties.is_empty() { continue }
    means.push((F64(ties.sum(tie => Int(@places[tie.other]))) / F64(ties.size), slot))
  }

  free_places = means.map(((_, slot)) => @places[slot])
  means.sort_by(((mean, _)) => mean)
  for at, (_, slot) in means {
    @rows[row][free_places[at]] = slot
    @places[slot] = free_places[at]
  }
}

// Even sweeps go down the rows, and odd ones go up.
fn Layout.row_at(self, sweep: Int, step: Int) -> Size {
  if sweep % 2 == 0 { step } else { @rows.size - 1 - step }
}

fn Layout.untangle(edit self) {
  var fewest = @crossings(), best = (copy @rows, copy @places)
  for sweep in 0..ordering_sweeps {
    for step in 0..@rows.size { @sort_row(@row_at(sweep, step), sweep % 2 == 0) }
    count = @crossings()
    if count < fewest {
      fewest = count
      best = (copy @rows, copy @places)
    }
  }

  @rows = best.0
  @places = best.1
}

// Untangling gets stuck easily, so this starts from several orders, and more if there are few
// slots.
fn least_tangled(slots: [Slot], links: [Link]) -> Layout {
  attempts = List.filled_by(1 + 50_000 / (slots.size + 500), seed => {
    var attempt = Layout.new(slots, links, u64(seed))
    attempt.untangle()
    attempt
  })

  attempts.min_by(attempt => attempt.crossings()) else panic("there's at least one attempt")
}

// Slots that touch each other, and so move together.
data Block { count: Int, weight: F64, moment: F64 }

fn Block.shift(self) -> F64 { @moment / @weight }

// Moves a row's slots as near to their neighbors as they can get without overlapping. When
// `is_snapping`, a link that's nearly vertical pulls hardest, so that it ends up straight.
fn Layout.space_row(self, row: Size, slots: [Slot], is_snapping: Bool, edit centers: List<F64>) {
  var blocks = List<Block>(), packed = List<F64>(), edge = 0.0
  for slot in @rows[row] {
    offset = edge + slots[slot].width / 2.0
    packed.push(offset)
    edge += slots[slot].width

    // A faint pull toward the middle keeps unconnected parts together.
    var block = Block { count: 1, weight: 0.0001, moment: 0.0001 * -offset }
    for tie in @above[slot] + @below[slot] {
      distance = (centers[tie.other] - centers[slot]).abs()
      weight = if is_snapping { tie.stiffness * 20.0 / (distance + 0.3) } else { tie.stiffness }
      block.weight += weight
      block.moment += weight * (centers[tie.other] - offset)
    }

    while blocks.last() is some(left) and left.shift() > block.shift() {
      block.count += left.count
      block.weight += left.weight
      block.moment += left.moment
      _ = blocks.pop()
    }

    blocks.push(block)
  }

  var at = 0
  for block in blocks {
    for _ in 0..block.count {
      centers[@rows[row][at]] = packed[at] + block.shift()
      at += 1
    }
  }
}

// The center of each slot. No two slots in a row overlap, and the leftmost begins at 0.
pub fn arrange(slots: [Slot], links: [Link]) -> List<F64> {
  layout = least_tangled(slots, links)
  var centers = List.filled(slots.size, 0.0)
  for sweep in 0..spacing_sweeps {
    for step in 0..layout.rows.size {
      layout.space_row(layout.row_at(sweep, step), slots, sweep >= spacing_sweeps / 2, edit centers)
    }
  }

  edges = List.filled_by(slots.size, slot => centers[slot] - slots[slot].width / 2.0)
  left = edges.min_by(edge => edge) else return []
  centers.map(center => center - left)
}
