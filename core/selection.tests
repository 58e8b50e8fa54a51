fn range(start: Size, end: Size, saving: Int, cost: Size) -> PricedRange {
  PricedRange { start, end, saving, cost }
}

test "the best single pick is dropped when there's room for all those under it" {
  ranges = [range(0, 2, 20, 5), range(2, 4, 21, 5), range(0, 4, 15, 5)]
  expect select(ranges, [0; 4], 0) == []
  expect select(ranges, [0; 4], 1) == [2]
  expect select(ranges, [0; 4], each(2, 3, 1 << 56)).sorted() == [0, 1]
}

test "a pick has to gain something" {
  expect select([range(0, 2, 5, 10)], [0, 0], 1) == []
  expect select([range(0, 2, 5, 9)], [0, 0], 1) == [0]
  expect select([range(0, 2, 5, 9)], [0, 1], 1) == []
}

test "very many picks don't overflow the stack" {
  ranges = List.filled_by(200_000, i => range(i, i + 1, 2, 1))
  expect select(ranges, List.filled(200_000, 0), 200_000).size == 200_000
}

type Small = Int where 0 <= it <= 12

// Adds an identifier, and then a range that covers it and some of the subtrees before it.
data Step { saved: Small, subtrees: Small, saving: Small, cost: Small }

fn model_gain(picks: [PricedRange], saved: [Int]) -> Int {
  var gain = -picks.sum(pick => pick.cost)
  for i, already in saved {
    savings = picks.filter(pick => pick.start <= i < pick.end).map(pick => pick.saving)
    gain += max(savings.max() else already, already) - already
  }

  gain
}

test "no subset gains more, in a tree of any shape" (steps: [Step; 7]) {
  var ranges = List<PricedRange>(), saved = List<Length>(), starts = List<Size>()
  for at, step in steps {
    var start = at
    for _ in 0..step.subtrees % 4 { start = starts.pop() else start }
    starts.push(start)
    saved.push(step.saved % 6 - 2)
    ranges.push(range(start, at + 1, step.saving, step.cost))
  }

  var best = [0; 8]
  for subset in 0..1 << 7 {
    var picks = List<PricedRange>()
    for i, each in ranges {
      if (subset >> i) & 1 == 1 { picks.push(each) }
    }

    gain = model_gain(picks, saved)
    for limit in picks.size..8 { best[limit] = max(best[limit], gain) }
  }

  for limit, gain in best {
    picks = select(ranges, saved, limit).map(i => ranges[i])
    expect picks.size <= limit and model_gain(picks, saved) == gain
    for i, _ in picks { expect model_gain(picks[..i] + picks[i + 1..], saved) < gain }
  }
}
