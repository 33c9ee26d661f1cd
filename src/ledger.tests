test split {
  10, [1, 1, 1]                       => [3, 3, 4]
  1, [0, 5, 5, 0]                     => [0, 0, 1, 0]
  max_microliters, [1 << 50, 1 << 50] => [max_microliters / 2, max_microliters / 2]
}

test "each part is within a microliter of its share" (amount: u32, first: u16, rest: List<u16>) {
  weights: List<Size> = [Int(first) + 1] + rest.map(weight => Int(weight))
  whole = weights.sum()
  for i, part in split(amount, weights) {
    expect (part * whole - amount * weights[i]).abs() < whole
  }
}

test "liquid is at an unknown location until it's placed" {
  var ledger = Ledger.new(3)
  ledger.receive(1000)
  expect ledger.volumes() == Volumes { metered_ul: 1000, unknown_ul: 1000 }

  ledger.place(600, [Share { cell: 2, weight: 1 }, Share { cell: none, weight: 2 }])
  expect ledger.cells == [0, 0, 200]
  expect ledger.volumes()
    == Volumes { metered_ul: 1000, field_ul: 200, outside_ul: 400, unknown_ul: 400 }
}
