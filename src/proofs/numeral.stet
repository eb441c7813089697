// Facts about the value of digits, for the proof of rounding.
part of numeral

proof fn first_digits_bound_the_value(digits: [u8], count: Int) {
  require 0 <= count <= digits.size, every digit in digits { '0' <= digit <= '9' }

  spec first = value_of_digits(digits[..count], 10)
  spec place = 10.power(digits.size - count)
  claim first * place <= value_of_digits(digits, 10) < (first + 1) * place

  if count < digits.size {
    first_digits_bound_the_value(digits[..digits.size - 1], count)
  }
}

proof fn zeros_are_zero(digits: [u8]) {
  claim (every digit in digits { digit == '0' }) == (value_of_digits(digits, 10) == 0)

  if digits.size > 0 { zeros_are_zero(digits[..digits.size - 1]) }
}
