type FewNumbers = Int where 0 <= it < 8

fn id_of(is_first_machine: Bool, is_first_boot: Bool, sequence: Sequence) -> ReportId {
  ReportId {
    machine: if is_first_machine { "m" } else { "m2" },
    boot: if is_first_boot { "b" } else { "b2" },
    sequence,
  }
}

test "receipts hold the same ids as a set" (arrivals: List<(Bool, Bool, FewNumbers)>) {
  ids = arrivals.map(((machine, boot, sequence)) => id_of(machine, boot, sequence))
  var receipts = Receipts.new(), added = Set<ReportId>()
  for id in ids {
    receipts.add(id)
    added.add(id)
    for other in ids { expect receipts.has(other) == added.has(other) }
  }
}

test "runs merge as the gaps between them are filled" {
  var receipts = Receipts.new()
  for sequence in [0, 4, 2] { receipts.add(id_of(true, true, sequence)) }
  expect receipts.runs.size() == 3

  for sequence in [1, 3] { receipts.add(id_of(true, true, sequence)) }
  expect receipts.runs.size() == 1
  expect receipts.has(id_of(true, true, each(0..5)))
  expect not receipts.has(id_of(true, true, 5))
}

test "the largest number is remembered like any other" {
  var receipts = Receipts.new()
  receipts.add(id_of(true, true, Int.max_value()))
  expect receipts.has(id_of(true, true, Int.max_value()))
  expect not receipts.has(id_of(true, true, 0))
}
