// Each letter stands for an answer, and ! for a failure.
fn outcomes_of(letters: Str) -> List<Outcome<u8>> {
  letters.bytes.map(letter => if letter == '!' { Outcome<u8>.failed("bad") } else { :ok(letter) })
}

fn solos_of(letters: Str) -> List<Solo<u8>> {
  outcomes_of(letters).map(outcome => outcome.as_solo())
}

fn permuted(alone: Str, together: Str) -> Bool {
  is_permuted(solos_of(alone), outcomes_of(together))
}

test permuted {
  "ab", "ba"   => true
  "a!b", "ab!" => true
  "aab", "aba" => true
  "", ""       => false
  "ab", "ab"   => false
  "aab", "bba" => false  // These are equal as sets, but not as multisets.
  "aab", "ba"  => false
  "ab", "bac"  => false
  "abc", "bax" => false
}

fn shifted(alone: Str, together: Str) -> Shift? {
  find_shift(solos_of(alone), outcomes_of(together))
}

test shifted {
  "!a", "a"          => Shift { from: 1, places: -1 }
  "aab", "ab"        => Shift { from: 2, places: -1 }
  "abc", "axxbc"     => Shift { from: 1, places: 2 }
  "abc", "bcx"       => Shift { from: 1, places: -1 }
  "abcd", "aabc"     => Shift { from: 1, places: 1 }
  "abcde", "adexx"   => Shift { from: 3, places: -2 }
  "", ""             => none
  "ab", ""           => none
  "abab", "ab"       => none  // It was cut short, though it also fits a shift by two.
  "ab", "abab"       => none
  "ab", "bb"         => none
  "abb", "bbb"       => none
  "ababab", "abxbab" => none  // One answer is wrong, in a batch that repeats itself.
  "abcde", "bcxex"   => none
}

// With so few answers, most batches have duplicates.
type Answer = Int where 0 <= it <= 2

test "outcomes that are lost or added are a shift, unless the reply only stops early or runs on" (
  ahead: List<Answer>,
  stretch: List<Answer>,
  behind: List<Answer>,
) {
  short = (ahead + behind).map(answer => Outcome<Int>.ok(answer))
  long = (ahead + stretch + behind).map(answer => Outcome<Int>.ok(answer))
  has_moved = long[..short.size] != short

  added = find_shift(short.map(outcome => outcome.as_solo()), long)
  lost = find_shift(long.map(outcome => outcome.as_solo()), short)
  expect added?.places == if has_moved { some(Int(stretch.size)) } else { none }
  expect lost?.places == if has_moved { some(-stretch.size) } else { none }
}
