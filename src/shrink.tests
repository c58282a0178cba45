import /batchcheck { is_exact }
import ./benches { echo, uncapped }

fn shrunk(batch: [Size], shows_fault: fn([Size]) -> Bool) -> List<Size> {
  digits = uncapped([0, 1, 2, 3], echo)
  shrink(
    digits.submit(batch, echo, is_exact),
    next => digits.submit(next, echo, is_exact),
    trial => shows_fault(trial.batch),
  ).batch
}

test "two items that are far apart are brought together" {
  var batch = List.filled(300, Size(0))
  batch[each(0, 17, 149)] = 1
  batch[each(150, 256, 299)] = 2
  expect shrunk(batch, left => left.has(1) and left.has(2)) == [1, 2]
}

test "a fault that needs a length is cut to exactly that length" {
  needed = each(1, 2, 65, 100, 299, 300)
  expect shrunk(List.filled(300, Size(0)), left => left.size >= needed).size == needed
}

test "a fault in odd lengths gets past the even ones" {
  expect shrunk(List.filled(127, Size(0)), left => left.size > 1 and left.size % 2 == 1).size == 3
}

type Digit = Size where it <= 3

test "no item can be left out of a short example" (digits: List<Digit>) {
  batch = digits.map(digit => Size(digit))
  if batch.sum() < 5 { return }

  left = shrunk(batch, rest => rest.sum() >= 5)
  expect left.sum() >= 5 and left.all(digit => left.sum() - digit < 5)
}

fn pared(batch: [Size], shows_fault: fn([Size]) -> Bool) -> List<Size> {
  digits = uncapped([0, 1, 2, 3], echo)
  pare(
    digits.submit(batch, echo, is_exact),
    next => digits.submit(next, echo, is_exact),
    trial => shows_fault(trial.batch),
  ).batch
}

test "a sample that plays no part is pared from a batch of any length" {
  batch: List<Size> = List.filled_by(6000, at => at % 4)
  expect pared(batch, left => left.count(digit => digit == 2) == 1500) == List.filled(1500, Size(2))
}

test "single items are pared from a batch of up to a thousand" {
  (length, smallest) = each((1000, 501), (1001, 1001))
  batch: List<Size> = List.filled_by(length, at => at % 2)
  expect pared(batch, left => left.sum() == 500 and left.has(0)).size == smallest
}
