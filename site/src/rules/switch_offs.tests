test "a switch-off on the first day of a quarter belongs to that quarter alone" {
  off = SwitchOff { name: "Oak", date: time.Date { year: 2027, month: 4, day: 1 } }
  expect [0, 3, 6].map(month => off.is_in_quarter(2027 * 12 + month)) == [false, true, false]
}
