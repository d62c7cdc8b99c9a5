test "each line is blank, a comment or one rule" {
  file = "\u{feff}// vacuum\r\n\n ignore \"a, b\"\r\n\t// x\nmask \"rx: \"\nmask\t\"T+\"  \" min\" \nwatch \"//\""
  expect parse(file).all == [
    Rule { action: :ignore, text: "a, b", written: `ignore "a, b"` },
    Rule { action: :mask(none), text: "rx: ", written: `mask "rx: "` },
    Rule { action: :mask(" min"), text: "T+", written: "mask\t\"T+\"  \" min\"" },
    Rule { action: :watch, text: "//", written: `watch "//"` },
  ]
  expect parse(each("", "\n \n", "// ignore")).all.is_empty()
  expect parse(`watch "\"\u00b5\\"`).all[0].text == "\"µ\\"
}

test "any text can be written as a JSON string" (text: Text, until: Text) {
  written = "mask {json.quote(text)} {json.quote(until)}"
  if text.is_empty() or until.is_empty() {
    expect parse(written) fails WrongLine { number: 1, mistake: :empty_text }
  } else {
    expect parse(written).all == [Rule { action: :mask(until), text, written }]
  }
}

const wrong_lines: List<Text> = [
  `ignore retrying`,
  `ignore`,
  `ignore ""`,
  `ignore "a" "b"`,
  `watch "a" "b"`,
  `mask`,
  `mask "a" ""`,
  `mask "a" "b" "c"`,
  `mask "a""b"`,
  `watch"a"`,
  `Watch "a"`,
  `"a"`,
  `# a`,
  `/ a`,
  `watch "a`,
  `watch "a\"`,
  `watch "\q"`,
  `watch "\u00"`,
  `watch 'a'`,
  `watch a"`,
  `watch 5`,
  `watch "a" // b`,
  `watch "a" watch "b"`,
  "watch \"a\tb\"",
  "watch “a”",
]

test "the first wrong line is named" {
  expect parse("// a\n\nwatch \"a\"\n{each(wrong_lines)}\nwrong") fails WrongLine { number: 4, .. }
  expect parse(concat(["// ", [0xff], "\nwatch \"", [0xff], "\""])) fails WrongLine {
    number: 2,
    mistake: :not_utf8,
  }
}
