test "a lone wolf turns back from the faintest stranger, even among its own marks" {
  expect judge(Smell { own: 5000, foreign: 1 }, 0) == :turn_back
  expect judge(Smell { own: 0, foreign: 0 }, 0) == :at_ease
}

test "a larger party dares a stronger border" {
  border = Smell { foreign: 300 }
  expect judge(border, 6) == :turn_back
  expect judge(border, 7) == :press_on
}

test "a party is bolder among its own marks" {
  expect judge(Smell { own: 0, foreign: 200 }, 3) == :turn_back
  expect judge(Smell { own: 130, foreign: 200 }, 3) == :press_on
}
