// README.md's examples of a check by id and by key.
import batchcheck { Entry, Identified }

// Lists the messages that were sent, and then those that weren't.
fn send_all(messages: [Identified<Text>]) -> List<Entry<Int>> {
  var sent = List<Entry<Int>>(), refused = List<Entry<Int>>()
  for message in messages {
    if message.item.is_empty() {
      refused.push(Entry { label: message.id, outcome: :failed("empty message") })
    } else {
      sent.push(Entry { label: message.id, outcome: :ok(message.item.size) })
    }
  }

  sent + refused
}

test "send_all treats each message as it would alone" {
  samples: List<Text> = ["ox", "heron", "albatross", ""]
  report = batchcheck.check_by_id(samples, :per_item, send_all)
  expect report.problems() == ""
}

const birds: List<Text> = ["albatross", "heron", "wren"]

// Returns the rows that it finds, in the table's order.
fn find_birds(ids: [Int]) -> List<Entry<Text>> {
  var rows = List<Entry<Text>>()
  for id, name in birds {
    if ids.has(id) { rows.push(Entry { label: "{id}", outcome: :ok(name) }) }
  }

  rows
}

test "find_birds treats each id as it would alone" {
  ids = [2, 0, 1, 99]
  report =
    batchcheck.check_by_key(ids, :per_item, id => "{id}", find_birds, absent: :failed("not found"))
  expect report.problems() == ""
}
