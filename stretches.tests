// Gives position i the value `values[i]`.
fn stretches_of(values: [Int]) -> List<Stretch<Int>> {
  var list = List<Stretch<Int>>()
  for at, value in values { add(edit list, at, at + 1, value) }
  list
}

fn stretch(start: Size, end: Size, value: Int) -> Stretch<Int> { Stretch { start, end, value } }

expect stretches_of([]).is_empty()
expect stretches_of([7, 7, 8, 7]) == [stretch(0, 2, 7), stretch(2, 3, 8), stretch(3, 4, 7)]

test "selecting joins neighbours that become alike, but not across a gap" {
  tens = select(stretches_of([11, 12, 0, 13, 21]), n => if n == 0 { none } else { some(n / 10) })
  expect tens == [stretch(0, 2, 1), stretch(3, 4, 1), stretch(4, 5, 2)]
}
