// Compiles the text of a capability sheet. README.md describes the format.

part proofs/compile

import bitset { BitSet }
import ./grammar { Contents }
import ./sheet { Limit, Measure, Path, Positive, Sheet }

pub type Mistake =
  | not_utf8
  // The line doesn't have the form of any statement.
  | bad_statement
  | bad_number
  | empty_range
  | repeated_name
  | unknown_path
  | no_product
  | no_paths
  // The line lists a path that already has an antenna.
  | second_antenna

// The first mistake in a sheet. `line` counts from 1, and is 0 for something that the whole sheet
// lacks. `message` is for people, and includes the line.
pub data SheetError { mistake: Mistake, line: Int, message: Text }

// A mistake whose line isn't known yet.
type LineError { mistake: Mistake, message: Text }

// What the lines so far have declared.
type Draft {
  product: Text? = none,
  paths: List<Path> = [],
  path_indexes: Map<Text, Size> = Map(),
  limits: List<Limit> = [],
  limit_names: Set<Text> = Set(),
  paths_with_antenna: BitSet = BitSet.new(),
}

// Compiles a sheet from its text, which can be freed afterward.
export fn compile(text: [u8]) -> Sheet fails SheetError {
  spec statements = grammar.statements_in(text)
  spec contents = grammar.contents_of(statements)
  spec has_good_lines = every i in 0..statements.size { grammar.mistake_at(statements, i) is none }

  // The sheet has what the text says and nothing else, so no limit is lost or loses a path.
  claim if succeeds {
    contents.products == [result.product.bytes] and contents.describes(result.paths, result.limits)
  }

  // It's an error exactly when the text has a mistake, and the error is the first of them.
  claim succeeds == (has_good_lines and contents.products.size > 0 and contents.paths.size > 0)
  claim if fails error {
    if has_good_lines {
      error.line == 0
        and error.mistake == if contents.products.is_empty() { :no_product } else { :no_paths }
    } else {
      1 <= error.line <= statements.size
        and grammar.mistake_at(statements, error.line - 1) == error.mistake
        and every i in 0..error.line - 1 { grammar.mistake_at(statements, i) is none }
    }
  }

  claim terminates
  claim never panics

  var draft = Draft {}
  for index, bytes in without_byte_order_mark(text).lines() {
    invariant draft.holds(grammar.contents_of(statements[..index]))
    invariant every i in 0..index { grammar.mistake_at(statements, i) is none }

    line = index + 1
    draft.read_line(bytes) catch e {
      fail SheetError { mistake: e.mistake, line, message: "line {line}: {e.message}" }
    }
  }

  Draft { product, paths, limits, .. } = take draft
  name = product
    else fail SheetError { mistake: :no_product, line: 0, message: "the sheet names no product" }
  if paths.is_empty() {
    fail SheetError { mistake: :no_paths, line: 0, message: "the sheet has no paths" }
  }

  Sheet.new(name, paths, limits)
}

fn without_byte_order_mark(text: [u8]) -> [u8] { text.strip_prefix([0xEF, 0xBB, 0xBF]) else text }

fn Draft.read_line(edit self, bytes: [u8]) {
  spec said = grammar.statement_on(bytes)
  claim every above: Contents {
    if (old self).holds(above) {
      if fails error {
        above.mistake_in(said) == error.mistake
      } else {
        above.mistake_in(said) is none and @holds(above.plus(said))
      }
    }
  }

  words = statement_text(bytes).words().list()
  prove said == grammar.statement_of(words)  // Saying so keeps the proof quick.
  match words {
    [] => {}
    ["product", _, ..] => @set_product(words[1..].join(" "))
    ["path", name, low, "to", high, "kHz"] => @add_path(name, low, high)
    ["amplifier", name, budget, "mW", "on", _, ..] => @add_limit(name, :power, budget, words[5..])
    ["span", name, budget, "kHz", "on", _, ..] => @add_limit(name, :span, budget, words[5..])
    ["antenna", name, gap, "kHz", "on", _, ..] => @add_limit(name, :gap, gap, words[5..])
    ["slots", name, budget, "on", _, ..] => @add_limit(name, :slots, budget, words[4..])
    ["slots", name, budget, "of", width, "kHz", "on", _, ..] => {
      @add_limit(name, :sized_slots(read_slot_width(width)), budget, words[7..])
    }
    [keyword, ..] => fail LineError { mistake: :bad_statement, message: "expected {form(keyword)}" }
  }
}

// Returns a line without its comment, if its characters are safe to read.
fn statement_text(bytes: [u8]) -> Str {
  spec said = grammar.statement_on(bytes)
  claim if succeeds { said == grammar.statement_of(result.bytes.word_list()) }
  claim if fails error { said is :unreadable(mistake) and mistake == error.mistake }

  (before_comment, _) = bytes.cut('#')
  statement = before_comment.utf8()
    else fail LineError { mistake: :not_utf8, message: "the text isn't UTF-8" }

  // C would cut a name short there, so one path could pass for another.
  if before_comment.has(0) {
    fail LineError { mistake: :bad_statement, message: "the text has a zero byte" }
  }

  if find_line_break(bytes.trim()) is some(name) {
    fail LineError {
      mistake: :bad_statement,
      message: "a line has to end with LF or CR LF, and not {name}",
    }
  }

  statement
}

// An editor may show what follows one of these on a line of its own. A limit there would be lost in
// a comment or the product's name. They're hard to see, so each has a name for the message.
const line_breaks: List<(Text, Text)> = [
  ("\r", "just CR"),
  ("\x0b", "a vertical tab"),
  ("\x0c", "a form feed"),
  ("\u{85}", "U+0085"),
  ("\u{2028}", "U+2028"),
  ("\u{2029}", "U+2029"),
]

fn find_line_break(line: [u8]) -> Text? {
  for (line_break, name) in line_breaks {
    if line.contains(line_break) { return name }
  }

  none
}

table form(keyword: Str) -> Str {
  "product"   => "product NAME"
  "path"      => "path NAME LOW to HIGH kHz"
  "amplifier" => "amplifier NAME POWER mW on PATHS"
  "span"      => "span NAME WIDTH kHz on PATHS"
  "slots"     => "slots NAME COUNT on PATHS, or slots NAME COUNT of WIDTH kHz on PATHS"
  "antenna"   => "antenna NAME GAP kHz on PATHS"
  else        => "product, path, amplifier, span, slots or antenna"
}

fn Draft.set_product(edit self, name: Str) {
  if @product is not none {
    fail LineError { mistake: :repeated_name, message: "the product is already named" }
  }

  @product = name
}

fn Draft.add_path(edit self, name: Str, low: Str, high: Str) {
  spec said =
    grammar.Statement.path(grammar.PathLine { name: name.bytes, low: low.bytes, high: high.bytes })
  claim every above: Contents {
    if (old self).holds(above) {
      if fails error {
        above.mistake_in(said) == error.mistake
      } else {
        above.mistake_in(said) is none and @holds(above.plus(said))
      }
    }
  }

  if @path_indexes.has(name) {
    fail LineError { mistake: :repeated_name, message: "there's already a path {name}" }
  }

  path = Path { name, low_khz: read_number(low), high_khz: read_number(high) }
  if path.low_khz >= path.high_khz {
    fail LineError { mistake: :empty_range, message: "path {name} has to end above its start" }
  }

  @path_indexes[name] = @paths.size
  @paths.push(path)
}

fn Draft.add_limit(edit self, name: Str, measure: Measure, budget: Str, path_names: [Str]) {
  claim every above: Contents {
    every kind: grammar.Kind {
      said = grammar.Statement.limit(grammar.LimitLine {
        name: name.bytes,
        kind,
        budget: budget.bytes,
        paths: path_names,
      })

      if (old self).holds(above) and kind.describes(measure) {
        if fails error {
          above.mistake_in(said) == error.mistake
        } else {
          above.mistake_in(said) is none and @holds(above.plus(said))
        }
      }
    }
  }

  if @limit_names.has(name) {
    fail LineError { mistake: :repeated_name, message: "there's already a limit {name}" }
  }

  limit = Limit { name, measure, budget: read_number(budget), paths: @find_paths(path_names) }
  if measure is :gap {
    if path_names.first_where(listed => @has_antenna(listed)) is some(listed) {
      fail LineError { mistake: :second_antenna, message: "path {listed} already has an antenna" }
    }

    @paths_with_antenna.add_all(limit.paths)
  }

  @limit_names.add(name)
  @limits.push(limit)
}

fn Draft.has_antenna(self, path_name: Str) -> Bool {
  claim every above: Contents {
    if @holds(above) { result == above.has_antenna_on(path_name.bytes) }
  }

  @path_indexes.get(path_name) is some(path) and @paths_with_antenna.has(path)
}

fn Draft.find_paths(self, names: [Str]) -> BitSet {
  claim every above: Contents {
    if @holds(above) {
      if fails error {
        above.mistake_in_list(names) == error.mistake
      } else {
        above.mistake_in_list(names) is none
      }
    }
  }

  claim every above: Contents {
    if succeeds and @holds(above) { grammar.names_just(names, result, @paths) }
  }

  var found = BitSet.new()
  for at, name in names {
    invariant every above: Contents {
      if @holds(above) {
        grammar.names_just(names[..at], found, @paths)
          and every done in 0..at { above.may_list(names, done) }
      }
    }

    path = @path_indexes.get(name)
      else fail LineError { mistake: :unknown_path, message: "no path {name} is declared above" }

    // A repeat is probably a slip for another path, which would then escape the limit.
    if not found.add(path) {
      fail LineError { mistake: :repeated_name, message: "path {name} is listed twice" }
    }
  }

  found
}

fn read_number(word: Str) -> u32 {
  claim if succeeds { grammar.number(word) == result }
  claim if fails error {
    error.mistake is :bad_number and grammar.number(word) is none
  }

  if word.to_u64() is some(wide) and u32.of(wide) is some(number) { return number }
  fail LineError {
    mistake: :bad_number,
    message: "{word} isn't a whole number from 0 to {u32.max_value()}",
  }
}

fn read_slot_width(word: Str) -> Positive {
  Positive.of(read_number(word))
    else fail LineError { mistake: :bad_number, message: "a slot can't be 0 kHz wide" }
}
