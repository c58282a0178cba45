fn planned_lengths(options: Options) -> List<Int> {
  Set.of(batches([0, 1], [2], none, :per_item, options).map(batch => Int(batch.size)))
    .keys()
    .sorted()
}

test "lengths fall on and around a limit and its double" {
  expect planned_lengths(Options { limits: [20] }) == [2, 3, 4, 5, 6, 7, 19, 20, 21, 39, 40, 41, 50]
}

test "the longest batch allowed is tried, and nothing longer" {
  expect planned_lengths(Options { limits: [20], max_length: 30 })
    == [2, 3, 4, 5, 6, 7, 19, 20, 21, 29, 30]
  expect planned_lengths(Options { max_length: 2 }) == [2]
  expect planned_lengths(Options { max_length: 1 }) == []
}

test "every two samples meet in both orders, with and without a duplicate" {
  planned = batches([2, 0, 3], [1], none, :per_item, Options { limits: [] })
  for first in 0..4 {
    for second in 0..4 {
      expect planned.has([first, second])
      if first == second { continue }
      expect planned.has([first, first, second]) and planned.has([first, second, first])
    }
  }
}

test "with few partners, every sample still meets the smallest and the largest" {
  planned =
    batches([5, 1, 2, 3, 4, 0], [6, 7, 8], none, :per_item, Options { limits: [], partners: 1 })
  for sample in 0..9 { expect planned.has([sample, 5]) and planned.has([0, sample]) }
}

test "a lone bad item is put on each side of a chunk's edge" {
  planned = batches([0, 1], [2], none, :per_item, Options { limits: [20] })
  position = each(0, 19, 20, 39, 40)
  expect planned.any(batch => {
    batch.size > 20 and batch.find(2) == position and batch.count(sample => sample == 2) == 1
  })
}

test "the seed decides the random batches" {
  planned = batches([0, 1], [], none, :per_item, Options { limits: [20], seed: 1 })
  expect planned == batches([0, 1], [], none, :per_item, Options { limits: [20], seed: 1 })
  expect planned != batches([0, 1], [], none, :per_item, Options { limits: [20], seed: 2 })
}

test "the batches that a pass needs come first, and aren't listed again" {
  planned = batches([0, 1], [2, 3], (1, 0), :per_chunk(2), Options {})
  expect planned[..7] == [[1, 0], [0, 2], [2, 0], [0, 3], [3, 0], [2, 1, 0], [3, 1, 0]]
  expect Set.of(planned).size == planned.size
}
