// Splits a script's text into tokens.
import scan

pub type Kind =
  | word
  | number
  | message  // Text in double quotes.
  | symbol
  | line_break
  | end_of_script

// `text` is the token as it was written, and `offset` is where it starts, in bytes.
pub data Token { kind: Kind, text: Text, offset: Size }

// Something in a script's text that keeps it from running.
pub data Mistake { offset: Size, message: Text }

const blanks = ascii_set(" \t\r")
const word_bytes = ascii_set_where(c => c is 'a'..='z' | 'A'..='Z' | '0'..='9' | '_')

// A symbol comes before any other that it starts with.
const symbols: List<Text> = [
  "==",
  "!=",
  "<=",
  ">=",
  "+=",
  "-=",
  "<",
  ">",
  "=",
  "+",
  "-",
  "*",
  "/",
  "%",
  "(",
  ")",
  "[",
  "]",
  "\{",
  "}",
  ",",
  ";",
  ":",
]

// Returns the tokens, of which the last is always :end_of_script. Comments are left out, and so are
// line breaks inside round or square brackets.
pub fn split(source: Str) -> List<Token> {
  var input = scan.new(source), tokens = List<Token>(), open_brackets = 0
  _ = input.eat("\u{feff}")
  loop {
    input.skip_while(blanks)

    // An editor shows a bare CR as a line break, so what follows one isn't part of a comment.
    if input.eat("#") {
      _ = input.eat_chars_while(c => c is not '\r' | '\n')
      continue
    }

    offset = input.offset()
    kind = eat_token(edit input)
    text = input.text_since(offset)
    if text is "(" | "[" { open_brackets += 1 }
    if text is ")" | "]" { open_brackets -= 1 }
    if kind == :line_break and open_brackets > 0 { continue }

    tokens.push(Token { kind, text, offset })
    if kind == :end_of_script { return tokens }
  }
}

fn eat_token(edit input: scan.Scanner) -> Kind {
  offset = input.offset()
  first = input.peek() else return :end_of_script
  if input.eat("\n") { return :line_break }
  if not input.eat_while(word_bytes).is_empty() {
    return if first.is_digit() { :number } else { :word }
  }

  if input.eat("\"") {
    _ = input.eat_chars_while(c => c != '"' and c != '\n' and not c.is_unsafe_to_print())
    if input.eat("\"") { return :message }
    fail Mistake { offset, message: "a message must be printable, and end with \" on its line" }
  }

  for symbol in symbols {
    if input.eat(symbol) { return :symbol }
  }

  shown = if first.is_unsafe_to_print() { "U+{Int(first).hex(4)}" } else { "`{first}`" }
  fail Mistake { offset, message: "{shown} isn't part of the language" }
}
