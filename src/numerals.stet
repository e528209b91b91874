// How a reader understands a published divisor, such as "7000", "12.5" or "200/3". Nothing here
// runs.
import big

pub spec data Number { top: Int, bottom: Int }

pub spec fn is_digits(text: [u8]) -> Bool {
  text.size > 0 and every c in text { '0' <= c <= '9' }
}

pub spec fn read_number(text: [u8]) -> Number? {
  at = text.find_where(c => not ('0' <= c <= '9'))
    else return if text.size > 0 {
      Number { top: value_of_digits(text, 10), bottom: 1 }
    } else {
      none
    }

  (left, right) = (text[..at], text[at + 1..])
  if not is_digits(left) or not is_digits(right) { return none }
  match text[at] {
    '.' => Number { top: value_of_digits(left + right, 10), bottom: big.power(10, right.size) }
    '/' => Number { top: value_of_digits(left, 10), bottom: value_of_digits(right, 10) }
    else => none
  }
}

// The text is exactly top / bottom.
pub spec fn spells(text: [u8], top: Int, bottom: Int) -> Bool {
  read_number(text) is some(number)
    and number.bottom > 0
    and number.top * bottom == top * number.bottom
}

pub proof fn reads_in_two_parts(left: [u8], right: [u8]) {
  require is_digits(left), is_digits(right)
  claim read_number(left + ['.'] + right) is some(number)
    and number.top == value_of_digits(left + right, 10)
    and number.bottom == big.power(10, right.size)
  claim read_number(left + ['/'] + right) is some(number)
    and number.top == value_of_digits(left, 10)
    and number.bottom == value_of_digits(right, 10)
}

pub proof fn leading_zeros_add_nothing(count: Int, digits: [u8]) {
  decreases max(count, 0) + digits.size
  claim value_of_digits(repeated_byte('0', count) + digits, 10) == value_of_digits(digits, 10)

  if digits.size > 0 {
    leading_zeros_add_nothing(count, digits[..digits.size - 1])
  } else if count > 0 {
    leading_zeros_add_nothing(count - 1, digits)
  }
}

pub proof fn spells_equal_value(
  text: [u8],
  top: Int,
  bottom: Int,
  other_top: Int,
  other_bottom: Int,
) {
  require spells(text, top, bottom), bottom > 0, top * other_bottom == other_top * bottom
  claim spells(text, other_top, other_bottom)
}
