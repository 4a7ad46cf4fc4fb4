part of units

proof fn one_more_digit(text: [u8], start: Int, at: Int, point: Int) {
  require 0 <= start <= at < point <= text.size and '0' <= text[at] <= '9'

  spec more = value_of_digits(text[start..at + 1], 10)
  claim more == 10 * value_of_digits(text[start..at], 10) + text[at] - '0'
  claim more <= value_of_digits(text[start..point], 10)
}
