fn slots_in(rows: [Size]) -> List<Slot> { rows.map(row => Slot { row, width: 100.0 }) }

fn link(upper: Size, lower: Size) -> Link { Link { upper, lower, stiffness: 1.0 } }

test "no slots give no centers" { expect arrange([], []) == [] }

test "a chain is straight" {
  centers = arrange(slots_in([0, 1, 2]), [link(0, 1), link(1, 2)])
  expect centers.all(center => (center - 50.0).abs() < 0.1)
}

test "links that needn't cross don't" {
  links = [link(0, 4), link(0, 5), link(1, 3), link(1, 5), link(2, 4)]
  expect least_tangled(slots_in([0, 0, 0, 1, 1, 1]), links).crossings() == 0
}

test "links that have to cross are counted" {
  links = [link(0, 2), link(0, 3), link(1, 2), link(1, 3)]
  expect least_tangled(slots_in([0, 0, 1, 1]), links).crossings() == 1
}

test "slots never overlap" (sizes: List<(u8, u8)>, pairs: List<(u8, u8)>) {
  slots = sizes.map(((row, width)) => Slot { row: row % 4, width: F64(width) + 1.0 })
  if slots.is_empty() { return }
  links = pairs
    .map(((a, b)) => link(Int(a) % slots.size, Int(b) % slots.size))
    .filter(each => slots[each.lower].row == slots[each.upper].row + 1)

  centers = arrange(slots, links)
  for a, slot in slots {
    expect centers[a] - slot.width / 2.0 > -0.01
    for b in 0..a {
      if slots[b].row != slot.row { continue }
      expect (centers[a] - centers[b]).abs() > (slot.width + slots[b].width) / 2.0 - 0.01
    }
  }
}
