fn arrivals_in(edit street: Street, rounds: Int) -> List<Kind> {
  var arrivals = List<Kind>()
  for _ in 0..rounds * 10 { arrivals.append(street.step(0.1)) }
  arrivals
}

test "a surge doubles its door's callers, and a lull nearly stops them" {
  var street = Street(1)
  arrivals = arrivals_in(edit street, 20)
  expect 155 < arrivals.count(kind => kind == 0) < 177
  expect 70 < arrivals.count(kind => kind == 1) < 86
  expect 6 < arrivals.count(kind => kind == 3) < 14
}

test "a surge brings as many callers wherever it's put" (degrees: u16) {
  var street = Street(1), total: F32 = 0
  street.move_surge(0, F32(degrees % 720) * 0.01745 - 6)
  for kind in 0..8 { total += street.rate(kind) }
  expect (total - 36.6).abs() < 0.01
}

test "a surge stays where it's put for a while, and then wanders on" {
  var street = Street(1)
  street.move_surge(0, 1)
  _ = arrivals_in(edit street, 24)
  expect street.surges[0].angle == 1
  _ = arrivals_in(edit street, 20)
  expect street.surges[0].angle > 1.5
}

test "rush hour brings more callers than there are clerks, and then passes" {
  var street = Street(1)
  _ = arrivals_in(edit street, 81)
  expect arrivals_in(edit street, 10).size > 420
  _ = arrivals_in(edit street, 10)
  expect street.rush() == 0 and arrivals_in(edit street, 10).size < 385
}
