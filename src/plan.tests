fn planned_lengths(options: Options) -> List<Int> {
  Set.of(batches([0, 1], [2], :per_item, options).map(batch => Int(batch.size))).keys().sorted()
}

test "lengths fall on and around a limit and its double" {
  expect planned_lengths(Options { limits: [20] }) == [2, 3, 4, 5, 6, 7, 19, 20, 21, 39, 40, 41, 50]
}

test "the longest batch allowed is tried, and nothing longer" {
  expect planned_lengths(Options { limits: [20], max_length: 30 })
    == [2, 3, 4, 5, 6, 7, 19, 20, 21, 29, 30]
  expect planned_lengths(Options { max_length: 2 }) == [2]
  expect planned_lengths(Options { max_length: 1 }) == []
}

test "every two samples meet in both orders, with and without a duplicate" {
  planned = batches([2, 0, 3], [1], :per_item, Options { limits: [] })
  for first in 0..4 {
    for second in 0..4 {
      expect planned.has([first, second])
      if first == second { continue }
      expect planned.has([first, first, second]) and planned.has([first, second, first])
    }
  }
}

test "with few partners, every sample still meets the smallest and the largest" {
  planned = batches([5, 1, 2, 3, 4, 0], [6, 7, 8], :per_item, Options { limits: [], partners: 1 })
  for sample in 0..9 { expect planned.has([sample, 5]) and planned.has([0, sample]) }
}

test "a lone bad item is put on each side of a chunk's edge" {
  planned = batches([0, 1], [2], :per_item, Options { limits: [20] })
  position = each(0, 19, 20, 39, 40)
  expect planned.any(batch => {
    batch.size > 20 and batch.find(2) == position and batch.count(sample => sample == 2) == 1
  })
}

test "the seed decides the random batches" {
  planned = batches([0, 1], [], :per_item, Options { limits: [20], seed: 1 })
  expect planned == batches([0, 1], [], :per_item, Options { limits: [20], seed: 1 })
  expect planned != batches([0, 1], [], :per_item, Options { limits: [20], seed: 2 })
}

test "the batches that test a chunk promise are moved up to fit under the cap" {
  whole: List<Batch> = [[0, 0], [0, 1], [1, 0], [2, 1, 0], [1, 1], [0, 1, 0], [3, 1, 0], [2, 1, 1]]
  (calls, order) = each(
    (0, [3, 6, 2, 0, 4, 5, 1, 7]),
    (2, [3, 6, 2, 0, 4, 5, 1, 7]),
    (4, [0, 1, 3, 6, 4, 5, 2, 7]),
    (6, [0, 1, 2, 3, 6, 5, 4, 7]),
    (8, [0, 1, 2, 3, 4, 5, 6, 7]),
  )

  var planned = copy whole
  fit_under_cap(edit planned, calls, [0, 1], [2, 3], :per_chunk(2), Options {})
  expect planned == order.map(at => whole[at])
}

test "under the other promises, a cap leaves the plan in its order" {
  promise = each(Promise.per_item, :stops_at_first_failure, :all_or_nothing)
  whole = batches([0, 1], [2], promise, Options { limits: [] })
  var planned = copy whole
  fit_under_cap(edit planned, 3, [0, 1], [2], promise, Options { limits: [] })
  expect planned == whole
}
