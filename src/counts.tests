expect json.encode(Weighted { useful: 4.25, unwanted: 2.9 }) == `{"useful":4.25,"unwanted":2.9}`
expect json.encode(Weighted { useful: 0.07, unwanted: 100 }) == `{"useful":0.07,"unwanted":100}`

test "a whole count is written as an integer" (counts: Counts) {
  expect json.encode(counts.in_full()) == json.encode(counts)
}

test "any count is written exactly" (counts: Weighted) {
  expect json.decode<Weighted>(json.encode(counts)) == counts
}

// Points are worked out in floats, and a whole count's mustn't shift by being kept in hundredths.
test "a whole count is the same float as its integer" (count: u32) {
  expect F64(Amount(count)) == F64(count)
}
