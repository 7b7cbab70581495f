// Reads numbers as people type them.
import ./plan { Percent }

// Why a form can't be saved. `field` is the name of the input to go back to.
pub data Problem { field: Text, message: Text }

// Commas have to be between thousands, so that "2,5" isn't taken for 25.
pub fn whole_number(typed: Str, low: Int, high: Int) -> Int? {
  text = typed.trim()
  number = try text.replace(",", "").to_int()
  if text.contains(",") and text != number.with_commas() { return none }
  if low <= number <= high { number } else { none }
}

pub fn percent(typed: Str) -> Percent? { Percent.read(typed.trim().trim_suffix("%").trim()) }

expect whole_number(each("12000", " 12,000 "), 1, 12_000) == 12_000

expect whole_number(
  each("", "2,5", "1.000", "12k", "0", "-1", "12001", "99999999999999999999"),
  1,
  12_000,
) is none

expect percent(each("2.5", "2.50%", " 2.5 % ")) == 2.5
expect percent(each("", "%", "2,5", "2.505", "NaN")) is none
