// Calls a function of each of the three kinds, and turns what it returns into a reply.

import ./entries { Entry }
import ./labeling { Identified }
import ./outcome { Outcome, Reply }

pub fn by_position<Item, Answer, E: Shown>(
  items: [Item],
  run: fn([Item]) -> List<Outcome<Answer>> fails E,
) -> Reply<Answer> {
  outcomes = run(items) catch failure { return :rejected("{failure}") }
  :outcomes(outcomes)
}

pub fn by_id<Item: Copy, Answer: Copy + Owned, E: Shown>(
  items: [Item],
  ids: [Text],
  absent: Outcome<Answer>?,
  run: fn([Identified<Item>]) -> List<Entry<Answer>> fails E,
) -> Reply<Answer> {
  require ids.size == items.size

  sent = List.filled_by(items.size, at => Identified { id: ids[at], item: items[at] })
  replied = run(sent) catch failure { return :rejected("{failure}") }
  entries.line_up(ids, replied, absent)
}

pub fn by_key<Item, Answer: Copy, E: Shown>(
  items: [Item],
  keys: [Text],
  absent: Outcome<Answer>?,
  run: fn([Item]) -> List<Entry<Answer>> fails E,
) -> Reply<Answer> {
  replied = run(items) catch failure { return :rejected("{failure}") }
  entries.line_up(keys, replied, absent)
}
