import time
import ./samples { figures_of }

const rows = [
  "GDP,3.2%,growth,2027-03-16 10:00Z",
  "CPI,4.7%,inflation,2027-03-15 10:00Z",
  "Wages,6.1%,wages,2027-03-15 10:00Z",
  "Census,912345,people,9999-01-01 00:00Z",
]

fn at(text: Str) -> Moment { time.parse("{text}Z") else panic("that's a time") }

fn held_until(source: Str, now: Moment) -> Moment? {
  index = Index(figures_of(rows))
  if judge(index, [], "a", source, now) is :held(hold) { hold.until } else { none }
}

test "a page is held up to its release time, and no longer" {
  release = at("2027-03-15T10:00:00")
  source = each("inflation 4.7", "inflation 4.7, wages 6.1")
  expect held_until(source, release - 1ms) == release
  expect held_until(source, release) is none
}

test "a page waits for its latest match, wherever that comes" {
  source = each("inflation 4.7, growth 3.2", "growth 3.2, inflation 4.7")
  now = each(at("2027-03-01T00:00:00"), at("2027-03-15T10:00:00"))
  expect held_until(source, now) == at("2027-03-16T10:00:00")
}

test "a page with no match isn't held" {
  expect held_until(each("", "inflation 2.9"), Moment.epoch()) is none
}

test "a file that can't be searched waits for every figure" {
  last = at("9999-01-01T00:00:00")
  expect held_until("\0", Moment.epoch()) == last
  expect held_until("\0", last) is none
}
