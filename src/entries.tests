// Each letter is a label. An entry's answer is its position in the reply.
fn lined_up(sent: Str, replied: Str) -> Reply<Int> {
  labels = replied.char_list()
  entries =
    List.filled_by(labels.size, at => Entry<Int> { label: "{labels[at]}", outcome: :ok(at) })
  line_up(sent.char_list().map(letter => "{letter}"), entries)
}

fn mismatched(take received: List<Received<Int>>, take strays: List<Text>) -> Reply<Int> {
  :mismatched(Mismatch { received, strays })
}

test lined_up {
  "abc", "cab"  => :outcomes([:ok(1), :ok(2), :ok(0)])
  "aba", "ba"   => :outcomes([:ok(1), :ok(0), :ok(1)])
  "ab", "b"     => mismatched([:missing, :one(:ok(0))], [])
  "ab", "abaa"  => mismatched([:doubled(3), :one(:ok(1))], [])
  "aa", "aa"    => mismatched([:doubled(2), :doubled(2)], [])
  "ab", "zabyz" => mismatched([:one(:ok(1)), :one(:ok(2))], ["y", "z", "z"])
  "a", "A"      => mismatched([:missing], ["A"])
  "ab", ""      => mismatched([:missing, :missing], [])
}

test "labels are compared as text, and not as numbers" {
  label: Text = each("01", "+1", " 1", "1.0", "")
  expect line_up(["1"], [Entry<Int> { label, outcome: :ok(0) }]) == mismatched([:missing], [label])
}

test "alone, only an item with no entries at all has no outcome" {
  expect lined_up("a", "").into_solo() == :miscounted(0)
  expect lined_up("a", "z").into_solo() == :miscounted(1)
  expect lined_up("a", each("aa", "az")).into_solo() == :miscounted(2)
}
