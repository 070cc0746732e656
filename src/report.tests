test "an error reads back as it was written" (address: Address, suppressed: u32, slot: Slot) {
  place = "{address.bank} {address.row} {address.column}"
  expect parse("ERROR dish-1 b7 42 1000 {slot} SN_1.a {place} {suppressed}\n") == Report {
    id: ReportId { machine: "dish-1", boot: "b7", sequence: 42 },
    time: Moment.from_seconds(1000),
    slot,
    event: :error("SN_1.a", CorrectedError { address, suppressed }),
  }
}

test "a field that's missing, extra or out of range is malformed" {
  body = each(
    "",
    "1000 0 S 1 2 3",
    "1000 0 S 1 2 3 0 0",
    "-1 0 S 1 2 3 0",
    "9223372036854775807 0 S 1 2 3 0",
    "1000 256 S 1 2 3 0",
    "1000 0 S/1 1 2 3 0",
    "1000 0 S 32 2 3 0",
    "1000 0 S 1 131072 3 0",
    "1000 0 S 1 2 1024 0",
    "1000 0 S 1 2 3 4294967296",
  )
  expect parse("ERROR m b 1 {body}") fails :malformed(ReportId { sequence: 1, .. })
}

test "text without a verb and an id isn't a report" {
  text =
    each("", "OK m b 1", "REFUSED m b 1 malformed", "ERROR m b", "ERROR m b 9223372036854775808")
  expect parse(text) fails :not_a_report
}

test "a name has at most 64 bytes" {
  expect parse("ERROR {"m".repeat(64)} b 1 1000 0 S 1 2 3 0").id.machine.size == 64
  expect parse("ERROR {"m".repeat(65)} b 1 1000 0 S 1 2 3 0") fails :not_a_report
}

test "an attempt to retire a page reads back as it was written" (page: Page) {
  expect parse("RETIRED m b 1 1000 0 S {page}").event == :attempt("S", page, :retired)
  expect parse("STUCK m b 1 1000 0 S {page}").event == :attempt("S", page, :stuck)
}

test "an attempt names one page of one module" {
  rest = each("", "S", "64", "S -1", "S 8388608", "S 64 65", "S/1 64")
  expect parse("{each("RETIRED", "STUCK")} m b 1 1000 0 {rest}") fails :malformed(_)
}
