fn written(number: Int) -> Text {
  var out = [u8(0); number_room]
  end = put_number(edit out, 0, number)
  out[..end].utf8_lossy()
}

test "any number is written as usual" (number: Int) { expect written(number) == "{number}" }

test "numbers of every length" {
  for digits in 0..=18 {
    power = Int(10).pow(digits)
    for number in [power - 1, power, 1_234_567_890_123_456_789 / power] {
      expect written(number) == "{number}" and written(-number) == "{-number}"
    }
  }

  expect written(Int.min_value()) == "{Int.min_value()}"
}

fn expect_usual_column(numbers: [Int]) {
  var column = Column(), out = [u8(0); 1 + number_room]
  for number in numbers {
    end = column.put(edit out, 0, number)
    expect out[..end].utf8_lossy() == " {number}"
  }
}

test "a column of any numbers" (numbers: List<Int>) { expect_usual_column(numbers) }

test "a column that crosses to another length, sign or upper digit" {
  for digits in 0..=18 {
    for edge in [1, 7, -1].map(first => first * Int(10).pow(digits)) {
      expect_usual_column([-2, -1, 0, 1, 9999, 10_000, 0, -1].map(step => edge + step))
    }
  }
}
