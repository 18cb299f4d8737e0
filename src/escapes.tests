test "escapes are undone, and what only looks like one is kept" {
  expect unescape(`1%2C234%C2%A05 1\u202f234\xa0`) == "1,234\u{a0}5 1\u{202f}234\u{a0}"
  expect unescape(`4.7% up \under \ud800 %2`) == `4.7% up \under \ud800 %2`
}
