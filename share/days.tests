// A scene starts on Monday, March 1, 2027. These days count from there, so 0 is February 28.
pub fn march(first: Int, last: Int) -> Span {
  Span { first: day_of_march(first), last: day_of_march(last) }
}

pub fn day_of_march(day: Int) -> Date { later(Date { year: 2027, month: 3, day: 1 }, day - 1) }

expect march(8, 12).length() == 5
expect weeks_from(day_of_march(1), 2).last() == day_of_march(14)
expect runs([]).is_empty()
expect runs([2, 4, 5, 31, 32].map(day_of_march)) == [march(2, 2), march(4, 5), march(31, 32)]

test "a run goes on through a new year, and a leap day that's missing breaks it" {
  expect runs([306, 307].map(day_of_march)) == [march(306, 307)]
  (eve, first) = (Date { year: 2028, month: 2, day: 28 }, Date { year: 2028, month: 3, day: 1 })
  expect runs([eve, first]) == [Span { first: eve, last: eve }, Span { first, last: first }]
}
