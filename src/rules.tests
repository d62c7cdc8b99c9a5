import random

test "each line is blank, a comment or one rule" {
  file = "\u{feff}// vacuum\r\n\n ignore \"a, b\"\r\n\t// x\nmask \"rx: \"\nmask\t\"T+\"  \" min\" \nwatch \"//\""
  expect parse(file).all == [
    Rule { action: :ignore, text: "a, b", written: `ignore "a, b"` },
    Rule { action: :mask(none), text: "rx: ", written: `mask "rx: "` },
    Rule { action: :mask(" min"), text: "T+", written: "mask\t\"T+\"  \" min\"" },
    Rule { action: :watch, text: "//", written: `watch "//"` },
  ]
  expect parse(each("", "\n \n", "// ignore")).all.is_empty()
  expect parse(`watch "\"\u00b5\\"`).all[0].text == "\"µ\\"
}

test "any text can be written as a JSON string" (text: Text, until: Text) {
  written = "mask {json.quote(text)} {json.quote(until)}"
  if text.is_empty() or until.is_empty() {
    expect parse(written) fails WrongLine { number: 1, mistake: :empty_text }
  } else {
    expect parse(written).all == [Rule { action: :mask(until), text, written }]
  }
}

const wrong_lines: List<Text> = [
  `ignore retrying`,
  `ignore`,
  `ignore ""`,
  `ignore "a" "b"`,
  `watch "a" "b"`,
  `mask`,
  `mask "a" ""`,
  `mask "a" "b" "c"`,
  `mask "a""b"`,
  `watch"a"`,
  `Watch "a"`,
  `"a"`,
  `# a`,
  `/ a`,
  `watch "a`,
  `watch "a\"`,
  `watch "\q"`,
  `watch "\u00"`,
  `watch 'a'`,
  `watch a"`,
  `watch 5`,
  `watch "a" // b`,
  `watch "a" watch "b"`,
  "watch \"a\tb\"",
  "watch “a”",
]

test "the first wrong line is named" {
  expect parse("// a\n\nwatch \"a\"\n{each(wrong_lines)}\nwrong") fails WrongLine { number: 4, .. }
  expect parse(concat(["// ", [0xff], "\nwatch \"", [0xff], "\""])) fails WrongLine {
    number: 2,
    mistake: :not_utf8,
  }
}

// A slow model, which marks what's masked among the bytes and the gaps between them. The gap before
// byte n is place 2n, and the byte is place 2n + 1.
fn model_masked(masks: [List<Text>], line: Str) -> Text {
  var is_masked = List.filled(2 * line.size + 1, false)
  for texts in masks {
    rest = line.cut_text(texts[0]).1 else continue
    part = if texts.size == 2 { rest.cut_text(texts[1]).0 } else { rest }
    for place in 0..=2 * part.size { is_masked[2 * (line.size - rest.size) + place] = true }
  }

  var text = ""
  for place in 1..is_masked.size {
    if is_masked[place] and not is_masked[place - 1] { text.add("#") }
    if not is_masked[place] and place % 2 == 1 { text.push(line[place / 2]) }
  }

  text
}

fn draw_word(edit rng: random.Rng, size: Size) -> Text {
  List.filled_by(size, _ => ["a", "b", "c"][rng.below(3)]).join("")
}

test "the masked parts are the model's" (seed: u32) {
  var rng = random.new(seed)
  for _ in 0..50 {
    masks = List.filled_by(rng.below(4), _ => {
      List.filled_by(1 + min(rng.below(4), 1), _ => draw_word(edit rng, 1 + rng.below(2)))
    })

    line = draw_word(edit rng, rng.below(12))
    rules = parse(masks.map(texts => "mask \"{texts.join("\" \"")}\"\n").join(""))
    expect shape.text(rules.masked(line.bytes)) == model_masked(masks, line)
  }
}
