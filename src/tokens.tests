fn texts(source: Str) -> List<Text> { split(source).map(token => token.text) }

test "the longest symbol wins, and blanks and comments are dropped" {
  expect texts("n+=1 # one more\r\na<=b") == ["n", "+=", "1", "\n", "a", "<=", "b", ""]
  expect texts("\u{feff}a") == ["a", ""]
}

test "each token has its kind and its place" {
  expect split("a 12 \"#é\";") == [
    Token { kind: :word, text: "a", offset: 0 },
    Token { kind: :number, text: "12", offset: 2 },
    Token { kind: :message, text: "\"#é\"", offset: 5 },
    Token { kind: :symbol, text: ";", offset: 10 },
    Token { kind: :end_of_script, text: "", offset: 11 },
  ]
}

test "a line goes on while a bracket is open" {
  expect texts("[1,\n2]\n") == ["[", "1", ",", "2", "]", "\n", ""]
}

test "stray characters and broken messages are mistakes" {
  expect split("a & b") fails Mistake { offset: 2, message: "`&` isn't part of the language" }
  expect split("\u{1b}") fails Mistake { offset: 0, message: "U+001b isn't part of the language" }
  expect split(each("a \"open", "a \"two\nlines\"", "a \"\u{1b}\"")) fails Mistake { offset: 2, .. }
}
