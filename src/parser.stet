// Turns a script's text into a Script, in one pass.
import scan
import ./formats { Format, NumberType }
import ./scripts {
  Action, Expression, Operation, Operator, Place, Script, Statement, StatementId, Variable,
  VariableId, binary,
}
import ./tokens { Mistake, Token }

// This keeps the parser and the machine from running out of stack.
const max_nesting = 200

const keywords: List<Text> = [
  "lasting", "working", "assert", "if", "else", "while", "checkpoint", "task", "recover", "and",
  "or", "not", "true", "false",
]

// A link that has to point to whichever statement comes next.
type LooseEnd = start | recovery | after(StatementId) | otherwise(StatementId)

type Parser {
  tokens: List<Token>,
  lines: scan.LineIndex,
  at: Int = 0,
  nesting: Int = 0,
  script: Script = Script {},
  names: Map<Text, VariableId> = Map(),
  loose_ends: List<LooseEnd> = [:start],
  guard: StatementId? = none,
  has_recovery: Bool = false,
  is_in_recovery: Bool = false,
  is_in_task: Bool = false,
}

pub fn parse(source: Str) -> Script {
  var parser = Parser { tokens: tokens.split(source), lines: scan.LineIndex.new(source) }
  loop {
    parser.skip_separators()
    if parser.peek().kind == :end_of_script { return take parser.script }
    match parser.peek().text {
      "lasting" | "working" => parser.declaration()
      "recover" => parser.recovery()
      else => parser.statement()
    }

    parser.expect_statement_end()
  }
}

// Tokens

fn Parser.peek(self) -> read Token { @tokens[@at] }

fn Parser.eat(edit self, text: Str) -> Bool {
  if @peek().text != text { return false }
  @at += 1
  true
}

fn Parser.mistake(self, message: Str) -> Mistake { Mistake { offset: @peek().offset, message } }

fn Parser.expected(self, wanted: Str) -> Mistake {
  found = match @peek().kind {
    :line_break => "the end of the line"
    :end_of_script => "the end of the script"
    :word | :number | :message | :symbol => "`{@peek().text}`"
  }

  @mistake("expected {wanted}, but found {found}")
}

fn Parser.expect_token(edit self, text: Str) {
  if not @eat(text) { fail @expected("`{text}`") }
}

fn Parser.skip_separators(edit self) {
  while @eat("\n") or @eat(";") {}
}

fn Parser.expect_statement_end(self) {
  if @peek().text is not "\n" | ";" | "}" | "" { fail @expected("the end of the statement") }
}

fn Parser.name(edit self, wanted: Str) -> Text {
  if @peek().kind != :word or keywords.has(@peek().text) { fail @expected(wanted) }
  @at += 1
  @tokens[@at - 1].text
}

// Reads a whole number, which may have a minus sign.
fn Parser.number(edit self) -> Int {
  sign = if @eat("-") { "-" } else { "" }
  if @peek().kind != :number { fail @expected("a number") }
  text = "{sign}{@peek().text}"
  number = text.to_int() else fail @mistake("`{text}` isn't a whole number that fits in 64 bits")
  @at += 1
  number
}

// Returns the text from the token at `first` up to the current one, on one line.
fn Parser.text_since(self, first: Int) -> Text {
  var text = ""
  for at in first..@at {
    if at > first and @tokens[at].offset > @tokens[at - 1].offset + @tokens[at - 1].text.size {
      text.push(' ')
    }

    text.add(@tokens[at].text)
  }

  text
}

fn Parser.go_deeper(edit self) {
  if @nesting == max_nesting { fail @mistake("this is nested more than {max_nesting} deep") }
  @nesting += 1
}

// Declarations

fn Parser.declaration(edit self) {
  first = @at
  is_lasting = @peek().text == "lasting"
  @at += 1
  if @names.has(@peek().text) { fail @mistake("`{@peek().text}` is already declared") }

  name = @name("a name")
  var array_size: Int? = none, format: Format? = none, assigned: Expression? = none
  if @eat("[") {
    if @peek().text.to_int() is some(size) and size < 1 or @peek().text == "-" {
      fail @mistake("an array needs at least one cell")
    }

    array_size = @number()
    @expect_token("]")
  }

  if @peek().text == ":" {
    if not is_lasting { fail @mistake("only a lasting variable can have a type") }
    format = @format()
  }

  var variable = Variable(name, is_lasting, array_size, format)
  if array_size is none and @eat("=") {
    if is_lasting { @initial_values(edit variable) } else { assigned = @expression() }
  }

  if is_lasting and @eat("may") {
    @expect_token("differ")
    variable.may_differ = true
  }

  @script.variables.push(variable)
  id = VariableId.at(@script.variables, @script.variables.size - 1)
  @names[name] = id

  // Nothing fills working memory before the script runs, so this value takes a step.
  if assigned is some(value) {
    _ = @emit(first, :assign(Place { variable: id, index: :number(0) }, value))
  }
}

fn Parser.format(edit self) -> Format {
  @expect_token(":")
  number_type = NumberType.from_name(@peek().text)
    else fail @expected("a type ({NumberType.all.map(known => "{known.name}").join(", ")})")
  @at += 1
  is_high_first = @eat("high")
  if is_high_first { @expect_token("first") }
  Format { number_type, is_high_first }
}

fn Parser.initial_values(edit self, edit variable: Variable) {
  is_array = @eat("[")
  @initial_value(edit variable)
  if not is_array { return }

  while @eat(",") and @peek().text != "]" { @initial_value(edit variable) }
  @expect_token("]")
  variable.array_size = variable.initial.size
}

fn Parser.initial_value(edit self, edit variable: Variable) {
  offset = @peek().offset
  value = @number()
  variable.set_first_value(variable.initial.size, value) catch misfit {
    fail Mistake { offset, message: misfit.message }
  }
}

// Statements

// Adds the statement that began with the token at `first`, and links the loose ends to it.
fn Parser.emit(edit self, first: Int, take action: Action) -> StatementId {
  line = @lines.line_at(@tokens[first].offset)
  @script.statements.push(Statement { line, text: @text_since(first), action, guard: @guard })
  id = StatementId.at(@script.statements, @script.statements.size - 1)
  @link_to(id)
  @loose_ends = [:after(id)]
  id
}

fn Parser.link_to(edit self, target: StatementId) {
  for loose_end in replace(edit @loose_ends, []) {
    match loose_end {
      :start => @script.start = target
      :recovery => @script.recovery = target
      :after(id) => @script.statements[id].next = target
      :otherwise(id) => @script.statements[id].otherwise = target
    }
  }
}

fn Parser.statement(edit self) {
  first = @at
  match @peek().text {
    "lasting" | "working" => fail @mistake("declare variables outside all blocks")
    "recover" => fail @mistake("`recover` can't be inside another block")
    "checkpoint" => @checkpoint()
    "task" => @task()
    "if" => @if_chain()
    "while" => @while_loop()
    "assert" => @assertion()
    else => _ = @emit(first, @assignment())
  }
}

fn Parser.block(edit self) {
  @go_deeper()
  @expect_token("\{")
  loop {
    @skip_separators()
    if @eat("}") { break }
    if @peek().kind == :end_of_script { fail @expected("`}`") }
    @statement()
    @expect_statement_end()
  }

  @nesting -= 1
}

// Reads a keyword and its condition.
fn Parser.branch(edit self, keyword: Str) -> StatementId {
  first = @at
  @expect_token(keyword)
  @emit(first, :branch(@expression()))
}

fn Parser.if_chain(edit self) {
  outer_guard = @guard
  var ends_of_blocks = List<LooseEnd>()
  loop {
    test = @branch("if")
    @guard = test
    @block()
    ends_of_blocks.append(replace(edit @loose_ends, [:otherwise(test)]))
    if not @eat_else() { break }
    if @peek().text != "if" {
      @block()
      break
    }
  }

  @guard = outer_guard
  @loose_ends.append(ends_of_blocks)
}

// An `else` may be on a later line than the block before it.
fn Parser.eat_else(edit self) -> Bool {
  start = @at
  while @eat("\n") {}
  if @eat("else") { return true }
  @at = start
  false
}

fn Parser.while_loop(edit self) {
  outer_guard = @guard
  test = @branch("while")
  @guard = test
  @block()
  @guard = outer_guard
  @link_to(test)
  @loose_ends = [:otherwise(test)]
}

fn Parser.checkpoint(edit self) {
  if @is_in_recovery { fail @mistake("a checkpoint can't be inside `recover`") }
  if @is_in_task { fail @mistake("a checkpoint can't be inside a task") }
  @expect_token("checkpoint")
  _ = @emit(@at - 1, :checkpoint)
}

fn Parser.task(edit self) {
  if @is_in_task { fail @mistake("a task can't be inside another task") }
  first = @at
  @expect_token("task")
  if @peek().text != "\{" { _ = @name("a name or `\{`") }
  heading = @text_since(first)
  _ = @emit(first, :begin_task)

  @is_in_task = true
  @block()
  @is_in_task = false

  // The closing brace is a step of its own.
  commit = @emit(@at - 1, :commit_task)
  @script.statements[commit].text = "end of {heading}"
}

// The rest of the script is linked as if this block weren't there.
fn Parser.recovery(edit self) {
  if @has_recovery { fail @mistake("a script can have only one `recover` block") }
  @expect_token("recover")
  outside = replace(edit @loose_ends, [:recovery])
  @has_recovery = true
  @is_in_recovery = true
  @block()
  @is_in_recovery = false
  @loose_ends = outside
}

fn Parser.assertion(edit self) {
  first = @at
  @expect_token("assert")
  id = @emit(first, :assert(@expression()))
  if @eat(",") {
    if @peek().kind != :message { fail @expected("a message in double quotes") }
    @script.statements[id].message = @peek().text.trim_chars("\"")
    @at += 1
  }
}

fn Parser.assignment(edit self) -> Action {
  place = @place("a statement")
  if @eat("=") { return :assign(place, @expression()) }
  if @eat("+=") {
    return :assign(place, binary(:load(place), :plus, @expression()))
  }

  if @eat("-=") {
    return :assign(place, binary(:load(place), :minus, @expression()))
  }

  fail @expected("`=`, `+=` or `-=`")
}

// Expressions

fn Parser.place(edit self, wanted: Str) -> Place {
  offset = @peek().offset
  name = @name(wanted)
  variable = @names.get(name) else fail Mistake { offset, message: "`{name}` hasn't been declared" }
  if @script.variables[variable].array_size is none {
    if @peek().text == "[" { fail Mistake { offset, message: "`{name}` isn't an array" } }
    return Place { variable, index: :number(0) }
  }

  if not @eat("[") {
    fail Mistake { offset, message: "`{name}` is an array, so it needs an index" }
  }

  index = @expression()
  @expect_token("]")
  Place { variable, index }
}

// Reads an expression whose operators bind at least as tightly as `precedence`.
fn Parser.expression(edit self, precedence: Int = 1) -> Expression {
  if precedence > Operator.times.precedence { return @operand() }

  is_comparison = precedence == Operator.equal.precedence
  if is_comparison and @eat("not") {
    @go_deeper()
    negated = @expression(precedence)
    @nesting -= 1
    return binary(negated, :equal, :number(0))
  }

  first = @expression(precedence + 1)
  var rest = List<Operation>()
  while @next_operator() is some(operator) and operator.precedence == precedence {
    if is_comparison and not rest.is_empty() { fail @mistake("join two comparisons with `and`") }
    @at += 1
    rest.push(Operation { operator, operand: @expression(precedence + 1) })
  }

  if rest.is_empty() { first } else { :chain(first, rest) }
}

fn Parser.next_operator(self) -> Operator? {
  Operator.all.first_where(operator => operator.symbol == @peek().text)
}

fn Parser.operand(edit self) -> Expression {
  is_negative_number = @peek().text == "-" and @tokens[@at + 1].kind == :number
  if @peek().kind == :number or is_negative_number { return :number(@number()) }
  if @eat("true") { return :number(1) }
  if @eat("false") { return :number(0) }

  @go_deeper()
  operand: Expression = if @eat("-") {
    binary(:number(0), :minus, @operand())
  } else if @eat("(") {
    inner = @expression()
    @expect_token(")")
    inner
  } else {
    :load(@place("a value"))
  }

  @nesting -= 1
  operand
}
