import ./occurrences { Hits }
import ./register

const cpi = "CPI,4.7%,inflation;price,2027-03-15 10:00"
const gdp = "GDP,3.2%,growth,2027-03-16 10:00"

fn listing(rows: [Str]) -> List<Match> {
  figures = register.parse(
    "figure,value,words,release\n{rows.join("\n")}\nend of register"
  ) catch e {
    panic("{e}")
  }

  figures.map(figure => Match { figure, hits: Hits.new() })
}

fn code_of(rows: [Str], page: Str = "a", bytes: Str = "Bula") -> Text {
  code(page, digest(bytes), listing(rows))
}

expect digest("abc") == "ba7816bf8f01cfea414140de5dae2223b00361a396177a9cb410ff61f20015ad"

test "a code changes with the page's name, its bytes or the figures listed" {
  expect code_of([cpi], page: "b") != code_of([cpi])
  expect code_of([cpi], bytes: "Bula!") != code_of([cpi])
  expect code_of([cpi, gdp]) != code_of([cpi])
  (was, now) = each(("CPI", "CPJ"), ("4.7", "4.70"), ("4.7", "-4.7"), (";price", ""))
  expect code_of([cpi.replace(was, now)]) != code_of([cpi])
}

test "it doesn't change with a release time, or the order of the rows or the words" {
  expect code_of([gdp, cpi]) == code_of([cpi, gdp])
  (was, now) = each(("03-15", "04-15"), ("inflation;price", "Price; inflation"))
  expect code_of([cpi.replace(was, now)]) == code_of([cpi])
}
