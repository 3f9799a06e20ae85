test "a link teaches one desk one kind, and only in that direction" {
  var office = Office(budget: 2)
  office.train(Link { kind: 0, desk: 1 })
  expect office.can_serve(1, 0) and office.can_serve(33, 0) and office.can_serve(1, 1)
  expect not office.can_serve(0, 1) and not office.can_serve(2, 0)
}

test "training is refused twice over and beyond the budget, and a cut pays back" {
  var office = Office(budget: 1)
  expect office.train(Link { kind: 3, desk: 3 }) fails Refusal.already_skilled
  office.train(Link { kind: 0, desk: 1 })
  expect office.train(Link { kind: 0, desk: 1 }) fails Refusal.already_skilled
  expect office.train(Link { kind: 1, desk: 2 }) fails Refusal.over_budget
  office.cut(Link { kind: 0, desk: 1 })
  office.train(Link { kind: 1, desk: 2 })
  expect office.links == [Link { kind: 1, desk: 2 }]
}

test "a closed desk serves nobody" {
  var office = Office(budget: 0)
  office.set_open(2, false)
  expect not office.can_serve(10, 2) and office.can_serve(11, 3)
}
