// The text of a report on a function that replies with entries.
import batchcheck { check_by_id, Entry, Identified }
import ./labeled { by_id, items_of }
import ./subjects { quick, Refused, rows }

// The text of the first finding, without the first line, which has a count.
fn explained(run: fn([Identified<Int>]) -> List<Entry<Int>> fails Refused) -> Text {
  text = check_by_id(rows, :per_item, run, quick).problems()
  finding = text.split_text("\n\n").get(1) else panic("there should be a finding")
  finding.lines()[1..].join("\n")
}

fn strays(labels: [Text]) -> List<Entry<Int>> {
  labels.map(label => Entry { label, outcome: :ok(0) })
}

test "each item is shown with its label, and a doubled one with its number of entries" {
  text =
    explained(sent => by_id(if sent.size == 2 { sent + sent[1..] + sent[1..] } else { copy sent }))
  expect text == """
    In a batch of 2, item 1 stayed wrong when its neighbors were replaced.
      #  label  item  alone  in this batch
      0  "2"    1     2      2
      1  "1"    2     5      (3 entries)
    """
}

test "labels are shown where the call failed too" {
  text = explained(sent => {
    if items_of(sent) == [1, 2] { fail Refused {} }
    by_id(sent)
  })

  expect text.ends_with(`1  "1"    2     5      call failed: Refused`)
}

test "a miscount shows what became of the item alone" {
  extra: List<Text> = each([], ["0"])
  text = explained(sent => if items_of(sent) == [2] { strays(extra) } else { by_id(sent) })
  expect text
    == if extra.is_empty() {
      """
        That happens even when the item is alone.
          #  label  item  alone       in this batch
          0  "1"    2     (no entry)  (no entry)
        """
    } else {
      """
        That happens even when the item is alone.
          #  label  item  alone         in this batch
          0  "1"    2     (miscounted)  (no entry)
        Stray labels: "0"
        """
    }
}

// The end of the text, if each batch has strays with these labels.
fn listed(labels: [Text]) -> Text {
  text = explained(sent => by_id(sent) + strays(if sent.size > 1 { labels } else { labels[..0] }))
  text.cut_text("Stray labels: ").1 else ""
}

test listed {
  ["b", "a", "b"]                          => `"a", "b"`
  ["e", "d", "c", "b", "a", "e"]           => `"a", "b", "c", "d", "e"`
  ["g", "a", "a", "f", "e", "d", "c", "b"] => `"a", "b", "c", "d", "e" and 2 more`
  ["two\nlines", ""]                       => `"", "two\nlines"`
}

test "a stray has no one victim" {
  text = explained(sent => by_id(sent) + strays(if items_of(sent) == [1, 1] { ["x"] } else { [] }))
  expect text.starts_with("No entry is a stray if item 1 is replaced by 2.")
}

test "a long example shows the rows that are wrong in themselves, though a stray marks them all" {
  text = explained(sent => {
    var entries = by_id(sent)
    if sent.size > 15 {
      entries[4].outcome = :ok(0)
      entries[8].label = "x"
      entries.push(entries[12])
    }

    entries
  })

  expect text == """
    In a batch of 16, replacing items didn't put the reply right.
      #    label  item  alone  in this batch
      0    "16"   1     2      2
      ...
      4    "12"   2     5      0
      ...
      8    "8"    3     10     (no entry)
      ...
      12   "4"    1     2      (2 entries)
      ...
      15   "1"    1     2      2
    Stray labels: "x"
    """
}

test "an example's reply can be interpolated" {
  report = check_by_id(rows, :per_item, _ => strays(["x"]), quick)
  expect "{report.findings[0].example.reply}" == `mismatched([missing] with the strays ["x"])`
}
