fn read_instrument(text: Str) -> Instrument? { json.try_decode<Instrument>(json.quote(text)) }

test "an instrument reads back as it's written" (instrument: Instrument) {
  expect read_instrument("{instrument}") == instrument
}

test "a spread buys its first month and sells its second" {
  (march, june) = (YearMonth { year: 2027, month: 3 }, YearMonth { year: 2027, month: 6 })
  expect read_instrument("2027-03") == Instrument { month: march }
  expect read_instrument("2027-06/2027-03") == Instrument { month: june, against: march }
}

test "anything else isn't an instrument" {
  text = each("", "2027-13", "2027-3", "2027-03/", "2027-03/2027-03", "2027-03/2027-06/2027-09")
  expect read_instrument(text) is none
}
