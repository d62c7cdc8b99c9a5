fn reading(line: Str, text: Str = "flow") -> Reading? { of([copy line.bytes], text).first() }

fn printed(line: Str, text: Str = "flow") -> Text { reading(line, text)?.printed else "none" }

fn value(number: Str) -> Fraction { reading("flow {number}")?.value else panic("it's a reading") }

test "a reading is kept as it was printed" {
  number = each("7", "-60.8", ".5", "-.5", "+007.50", "1.2e-6", "1E+999", "1.e-06", "0x1F", "-0Xe")
  expect printed("3 flow{each("", "   ")}{number}{each("", ",5", ".", " 9", "g/s", "-1")}")
    == number
}

test "a reading ends where it can't go on" {
  expect printed("flow {each("0e", "0e+", "0.e", "0x", "0xg", "0..5", "0:30")}") == "0"
  expect printed("flow 1.2.3") == "1.2"
}

test "only spaces may come before a reading, and its exponent has at most three digits" {
  wrong = each("", ": 5", "s 5", " - 5", " .", " -.e5", " --5", " e5", " 1e1000", " 1.5e-0001")
  expect printed("flow{wrong}") == "none"
  expect printed("flow{wrong} flow 2 flow 3") == "2"
}

test "a text's matches may overlap" {
  expect printed("aaa5", "aa") == "5"
  expect printed("a   b   5", " ") == "5"
}

// In rising order, with equal numbers on one line.
const ladder: List<Text> = [
  "-1e999",
  "-31 -0x1f -3.1e1",
  "-1e-999",
  "0 -0 +.0 0e999 0x0",
  "1e-998 10.e-999",
  "0.000001 1e-6 .1E-05",
  "0.3",
  "0.30000000000000000000000000000000000000001",
  "485 0x1e5 0485.00",
  "18446744073709551615 0xFFFFFFFFFFFFFFFF",
  "18446744073709551616 0x10000000000000000",
  "1e999 1{"0".repeat(999)}",
  "9".repeat(6000),
]

test "readings are compared exactly, however they're written" {
  values = ladder.map(line => line.words().map(value))
  for rung, ones in values {
    for other_rung, others in values {
      expect ones.all(one => others.all(other => one.is_less(other) == (rung < other_rung)))
    }
  }
}

test "any bytes may follow the text" (bytes: List<u8>) {
  line = bytes.map(byte => if byte < 200 { "0019.-+eEx ,"[byte % 12] } else { byte })
  expect of([line], each(",", "0", " ")).all(found => line.contains(found.printed))
}
