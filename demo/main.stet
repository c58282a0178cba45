// Checks five attempts at a bulk version of `checksum`. Four of them use a trick that mixes up the
// answers, and the last is right.
import batchcheck { Options, Outcome }

const samples: List<Text> = ["heron", "ox", "albatross", ""]
const chunk_length = 20

fn checksum(word: Str) -> Outcome<Int> {
  if word.is_empty() { :failed("empty word") } else { :ok(word.bytes.sum(byte => Int(byte))) }
}

fn sorts_by_size(words: [Text]) -> List<Outcome<Int>> {
  words.sorted_by(word => word.size).map(checksum)
}

fn skips_duplicates(words: [Text]) -> List<Outcome<Int>> { Set.of(words).keys().map(checksum) }

fn pads_to_longest(words: [Text]) -> List<Outcome<Int>> {
  longest = words.max_by(word => word.size) else return []
  words.map(word => checksum(word.pad_end(longest.size)))
}

fn forgets_later_chunks(words: [Text]) -> List<Outcome<Int>> {
  words.first_items(chunk_length).map(checksum)
}

fn remembers_duplicates(words: [Text]) -> List<Outcome<Int>> {
  var known = Map<Text, Outcome<Int>>()
  words.map(word => known.get_or_insert_by(word, () => checksum(word)))
}

fn examine(name: Str, run: fn([Text]) -> List<Outcome<Int>>) {
  options = Options { limits: [chunk_length] }
  report = batchcheck.check(samples, :per_item, run, options, size_of: word => word.size)
  verdict = if report.is_independent() { "passed" } else { "FAILED" }
  Console.print("=== {name}: {verdict}\n{report}\n")
}

fn main() {
  examine("sorts_by_size", sorts_by_size)
  examine("skips_duplicates", skips_duplicates)
  examine("pads_to_longest", pads_to_longest)
  examine("forgets_later_chunks", forgets_later_chunks)
  examine("remembers_duplicates", remembers_duplicates)
}
