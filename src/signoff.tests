import ./occurrences { Hits }
import ./samples { figures_of }

const cpi = "CPI,4.7%,inflation;price,2027-03-15 10:00"
const gdp = "GDP,3.2%,growth,2027-03-16 10:00"

fn listing(rows: [Str]) -> List<Match> {
  figures_of(rows).map(figure => Match { figure, hits: Hits.new() })
}

fn code_of(rows: [Str], page: Str = "a", bytes: Str = "Bula") -> Text {
  code(page, digest(bytes), listing(rows))
}

expect digest("abc") == "ba7816bf8f01cfea414140de5dae2223b00361a396177a9cb410ff61f20015ad"

test "a code changes with the page's name, its bytes or the figures listed" {
  expect code_of([cpi], page: "b") != code_of([cpi])
  expect code_of([cpi], bytes: "Bula!") != code_of([cpi])
  expect code_of([cpi, gdp]) != code_of([cpi])
  (was, now) = each(("CPI", "CPJ"), ("4.7", "4.70"), ("4.7", "-4.7"), (";price", ""))
  expect code_of([cpi.replace(was, now)]) != code_of([cpi])
}

test "it doesn't change with a release time, or the order of the rows or the words" {
  expect code_of([gdp, cpi]) == code_of([cpi, gdp])
  (was, now) = each(("03-15", "04-15"), ("inflation;price", "Price; inflation"))
  expect code_of([cpi.replace(was, now)]) == code_of([cpi])
}

test "a record that has a figure's words with their punctuation still covers it" {
  figures = [
    Identity { name: "CPI", value: "4.7%", words: ["cpi price.", "cpiprice.", "“inflation”"] },
  ]
  signed = Signoff { page: "a", sha256: digest(""), figures, by: "Records", at: Moment.epoch() }
  row = cpi.replace("inflation;price", "“inflation”; CPI\tprice.")
  expect unsigned(listing([row]), [signed]).is_empty()
  expect unsigned(listing([row.replace("price", "rent")]), [signed]).size == 1
}

test "a record reads back, whatever its texts hold" (page: Text, name: Text, by: Text) {
  figures = [Identity { name: "{name}{checksum_label}", value: "4.7%", words: [page] }]
  signed = Signoff { page, sha256: digest(page), figures, by, at: Moment.from_ms(1_234) }
  expect Signoff.parse(signed.as_record()) == signed
}

test "a record that's cut, changed or added to at any byte counts for nothing" {
  figures = listing([cpi, gdp]).map(found => Identity.of(found.figure))
  signed = Signoff { page: "a", sha256: digest(""), figures, by: "Records", at: Moment.epoch() }
  record = signed.as_record().into_bytes()
  expect Signoff.parse(concat([record, "\n"])) is none
  for at, byte in record {
    expect Signoff.parse(record[..at]) is none
    expect Signoff.parse(concat([record[..at], [byte ^ 1], record[at + 1..]])) is none
  }
}
