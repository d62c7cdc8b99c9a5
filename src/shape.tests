import ./screen

pub fn shape_text(line: Str) -> Text {
  var numbers = Numbers.new()
  text(of(screen.visible(line), edit numbers))
}

test "times, readings and identifiers become slots" {
  expect shape_text("2027-01-07T20:32:11.5+01:00 bus at 27.9V") == "# bus at #V"
  expect shape_text("Thu Jan  7 08:32:11 PM UTC 2027 go") == "# # # # # # # go"
  expect shape_text("Thu, 07 Jan 2027 go") == "#, # # # go"
  expect shape_text("drift -1.5e-3, then +2") == "drift #, then #"
  expect shape_text("took 998ms") == shape_text("took 1m30.5s")
  expect shape_text("at 0x7ffe12ab in 3fa9c1e") == "at # in #"
  expect shape_text("job 123e4567-abcd-12d3-face-426614174000.") == "job #."
  expect shape_text("wrote /tmp/tmp.XqRzK/out.bin") == "wrote /tmp/#/out.bin"
  expect shape_text("token k3Jq8zP1mQ") == "token #"
  expect shape_text("id 12345678") == shape_text("id 1234abcd")
}

const readings = "0 17 -3 +4 1,024 0.5 -0.25 .5 -.5 1e5 1.5e3 -2.5e-07 3E+8 998µs 4μs -1.5ms 1m30s"

test "any two readings in one place have the same shape" {
  for form in ["at A V", "x=A;", "(A,B)", "A, B", "ch1:A", "[A B]", "A/B"] {
    for one in readings.words() {
      for other in readings.words() {
        expect shape_text(form.replace("A", one).replace("B", other))
          == shape_text(form.replace("A", "1").replace("B", "1"))
      }
    }
  }

  expect shape_text("at 0X7FAB") == shape_text("at 0XC0")
}

test "the words of a message are kept" {
  expect shape_text("Sun sensor faded, Sat 2 lost") == "Sun sensor faded, Sat # lost"
  expect shape_text("May I add valve-3 to RW2?") == "May I add valve-# to RW#?"
  expect shape_text("Sun 45.2 deg, Sat 2/4 up, DEC -5") == "Sun # deg, Sat #/# up, DEC #"
  expect shape_text("I am waiting...5 left, see a.5") == "I am waiting...# left, see a.#"
  expect shape_text("température élevée") == "température élevée"
}

test "colors, padding and redrawing make no difference" {
  expect shape_text("\u{1b}[1;31mERROR\u{1b}[0m \t link  down\r") == "ERROR link down"
  expect shape_text("\u{1b}]0;title\u{7}ready\u{1b}(B") == "ready"
  expect shape_text("10% loading\r\u{1b}[Kloaded") == "loaded"
  expect shape_text("[    5.1] up") == shape_text("[125.25] up")
  expect shape_text(" \t\r") == ""
}

test "only whole numbers are kept, alone or joined by dots" {
  var numbers = Numbers.new()
  _ = of("12:30 step 4/10 took 5ms at -2, 99999999999", edit numbers)
  _ = of("007 00 04.10 v2.1.3. -4.2 4.2s 1,024.5 1.5e-3 1.2-3 /tmp/1..2", edit numbers)
  expect List.filled_by(numbers.size(), at => (numbers.get(at) else "#").utf8_lossy()).join(" ")
    == "# 4 10 # # # 7 0 04.10 2.1.3 # # # # # #"
}

table Piece | text: Str {
  digit     | "7"
  word      | "abcdef"
  unit      | "s"
  dash      | "-"
  space     | " "
  month     | "Jan"
  temp      | "/tmp/"
  hex       | "0x"
  escape    | "\u{1b}"
  bracket   | "["
  title     | "]"
  marker    | "\u{1}"
}

test "each slot has one number, whatever the line" (pieces: List<Piece>, bytes: List<u8>) {
  var numbers = Numbers.new()
  shape =
    of(screen.visible(concat([pieces.map(piece => piece.text).join(""), bytes])), edit numbers)
  expect shape.count(b => b == slot) == numbers.size()
  expect not shape.any(b => b.is_digit())
}
