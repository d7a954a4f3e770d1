test "words, symbols, comments and line ends" {
  tokens = Tokens("\u{feff}tag 1:a-b,x # é\r\n\tlength<=2001:db8::/32")
  expect tokens.all.map(token => "{token.line}:{token.column} {token.text}").join("|")
    == "1:1 tag|1:5 1:a-b|1:10 ,|1:11 x|1:13 |2:2 length|2:8 <=|2:10 2001:db8::/32|2:23 |2:23 "
  expect Tokens("").peek().kind == :file_end
}

test "a stray character is named without being echoed" {
  expect Tokens("\na = b") fails Mistake { line: 2, column: 3, message: "unexpected character '='" }
  expect Tokens("a\u{1b}") fails Mistake {
    line: 1,
    column: 2,
    message: "unexpected character U+001B",
  }
}

test "a statement's source is quoted on one line" {
  var tokens = Tokens("tag   a, # why\n\n  tag b\n")
  expect tokens.eat("tag") and tokens.eat("a") and tokens.eat_joiner(",")
  expect tokens.eat("tag") and tokens.eat("b")
  expect tokens.source_since(0) == "tag a, tag b"
}
