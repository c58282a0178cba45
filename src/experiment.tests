import /batchcheck { is_exact }
import ./benches { echo, uncapped }

test "partners limits how many samples are tried in turn as the neighbors" {
  digits = uncapped([0, 1, 2, 3], echo)
  example = digits.submit([0, 1, 2], echo, is_exact)
  expect all_replaced(example, 0, [0, 1, 2, 3], 1) == [[0, 1, 1], [0, 0, 0], [0, 1, 2]]
}
