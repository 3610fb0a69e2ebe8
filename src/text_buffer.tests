fn written(number: Int) -> Text {
  var out = [u8(0); number_room]
  end = put_number(edit out, 0, number)
  out[..end].utf8_lossy()
}

test "any number is written as usual" (number: Int) { expect written(number) == "{number}" }

test "numbers of every length" {
  for digits in 0..=18 {
    power = Int(10).pow(digits)
    for number in [power - 1, power, 1_234_567_890_123_456_789 / power] {
      expect written(number) == "{number}" and written(-number) == "{-number}"
    }
  }

  expect written(Int.min_value()) == "{Int.min_value()}"
}
