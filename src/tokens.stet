// Splits a scenario file into tokens, and reads through them.
import scan

// Something that's wrong with the file. Lines and columns count from 1.
pub data Mistake { line: Int, column: Int, message: Text }

pub type Kind = word | symbol | line_end | file_end
pub data Token { kind: Kind, text: Str, line: Int, column: Int }

pub fn Token.mistake(self, message: Str) -> Mistake {
  Mistake { line: @line, column: @column, message }
}

// A word may be a keyword, a name, a tag such as 64500:666, a number or a prefix.
const word_bytes = ascii_set_where(c => c.is_letter() or c.is_digit() or "-_.:/".has(c))
const blanks = ascii_set(" \t")

const symbols: List<Text> = [
  "<=",
  ">=",
  "==",
  "!=",
  "<",
  ">",
  "\{",
  "}",
  "[",
  "]",
  "(",
  ")",
  ",",
  ";",
  "?",
  "*",
]

// The last token is the file's end, and reading never moves past it.
pub type Tokens { pub readonly all: List<Token>, pub readonly at: Size = 0 }

pub fn Tokens.new(text: Str) -> Tokens {
  var all = List<Token>()
  for index, line in text.trim_prefix("\u{feff}").lines() { split_line(line, index + 1, edit all) }

  (line, column) = if all.last() is some(last) { (last.line, last.column) } else { (1, 1) }
  all.push(Token { kind: :file_end, text: "", line, column })
  Tokens { all }
}

fn split_line(text: Str, line: Int, edit all: List<Token>) {
  from text

  var scanner = scan.new(text)
  loop {
    scanner.skip_while(blanks)
    start = scanner.offset()
    column = start + 1
    next = scanner.peek() else '#'
    if next == '#' {
      check_comment(scanner.rest, line, column)
      return all.push(Token { kind: :line_end, text: "", line, column })
    }

    is_word = not scanner.eat_while(word_bytes).is_empty()
    if not is_word {
      symbol =
        symbols.first_where(it => scanner.rest.starts_with(it)) else fail stray(next, line, column)
      _ = scanner.eat(symbol)
    }

    kind: Kind = if is_word { :word } else { :symbol }
    all.push(Token { kind, text: text[start..scanner.offset()], line, column })
  }
}

// An editor may show these as line breaks, and what follows them wouldn't look like a comment.
fn check_comment(comment: Str, line: Int, start: Int) {
  var column = start
  for character in comment.chars {
    if character is '\r' | '\u{85}' | '\u{2028}' | '\u{2029}' {
      fail stray(character, line, column)
    }

    column += 1
  }
}

fn stray(character: Char, line: Int, column: Int) -> Mistake {
  Mistake { line, column, message: "unexpected character {describe(character)}" }
}

fn describe(character: Char) -> Text {
  if character is '!'..='~' { "'{character}'" } else { "U+{Int(character).hex(4).upper_ascii()}" }
}

pub fn Tokens.peek(self) -> Token { @all[@at] }

// Consumes this keyword or symbol if it comes next, and returns whether it did.
pub fn Tokens.eat(edit self, text: Str) -> Bool {
  require not text.is_empty()

  is_next = @peek().text == text
  if is_next { @at += 1 }
  is_next
}

// Like `eat`, for a joining word or a comma, after which a statement may go on to the next line.
pub fn Tokens.eat_joiner(edit self, text: Str) -> Bool {
  if not @eat(text) { return false }
  while @peek().kind is :line_end { @at += 1 }
  true
}

pub fn Tokens.need(edit self, text: Str) {
  if not @eat(text) { fail @expected("'{text}'") }
}

pub fn Tokens.word(edit self, what: Str) -> Token {
  token = @peek()
  if token.kind is not :word { fail @expected(what) }
  @at += 1
  token
}

pub fn Tokens.expected(self, what: Str) -> Mistake {
  token = @peek()
  found: Text = match token.kind {
    :word | :symbol => "'{token.text}'"
    :line_end => "the end of the line"
    :file_end => "the end of the file"
  }

  token.mistake("expected {what}, but found {found}")
}

// Moves to the start of the next statement, and returns false if the block or the file ends first.
pub fn Tokens.has_statement(edit self) -> Bool {
  while @peek().kind is :line_end or @peek().text == ";" { @at += 1 }
  @peek().kind is not :file_end and @peek().text != "}"
}

// Two statements can't share a line without a semicolon. Otherwise a forgotten comma would turn
// the rest of a clause into one that has no condition.
pub fn Tokens.end_statement(self) {
  next = @peek()
  if next.kind is not :line_end and next.text != ";" and next.text != "}" {
    fail @expected("the end of the line")
  }
}

// Returns what has been read since `at` was `start`, on one line and without comments.
pub fn Tokens.source_since(self, start: Size) -> Text {
  var source = "", end = (@all[start].line, @all[start].column)
  for token in @all[start..@at] {
    if token.kind is :line_end { continue }
    if (token.line, token.column) != end { source.add(" ") }
    source.add(token.text)
    end = (token.line, token.column + token.text.size)
  }

  source
}
