// Compiles the text of a capability sheet. README.md describes the format.

import bitset { BitSet }
import ./sheet { Limit, Measure, Path, Positive, Sheet }

pub type Mistake =
  | not_utf8
  // The line doesn't have the form of any statement.
  | bad_statement
  | bad_number
  | empty_range
  | repeated_name
  | unknown_path
  | no_product
  | no_paths

// The first mistake in a sheet. `line` counts from 1, and is 0 for something that the whole sheet
// lacks. `message` is for people, and includes the line.
pub data SheetError { mistake: Mistake, line: Int, message: Text }

// A mistake whose line isn't known yet.
type LineError { mistake: Mistake, message: Text }

// What the lines so far have declared.
type Draft {
  product: Text? = none,
  paths: List<Path> = [],
  path_indexes: Map<Text, Size> = Map(),
  limits: List<Limit> = [],
  limit_names: Set<Text> = Set(),
}

// Compiles a sheet from its text, which can be freed afterward.
export fn compile(text: [u8]) -> Sheet fails SheetError {
  claim terminates
  claim never panics

  var draft = Draft {}
  for index, bytes in without_byte_order_mark(text).lines() {
    line = index + 1
    draft.read_line(bytes) catch e {
      fail SheetError { mistake: e.mistake, line, message: "line {line}: {e.message}" }
    }
  }

  Draft { product, paths, limits, .. } = take draft
  name = product
    else fail SheetError { mistake: :no_product, line: 0, message: "the sheet names no product" }
  if paths.is_empty() {
    fail SheetError { mistake: :no_paths, line: 0, message: "the sheet has no paths" }
  }

  Sheet.new(name, paths, limits)
}

fn without_byte_order_mark(text: [u8]) -> [u8] { text.strip_prefix([0xEF, 0xBB, 0xBF]) else text }

fn Draft.read_line(edit self, bytes: [u8]) {
  (before_comment, _) = bytes.cut('#')
  statement = before_comment.utf8()
    else fail LineError { mistake: :not_utf8, message: "the text isn't UTF-8" }

  words = statement.words().list()
  match words {
    [] => {}
    ["product", _, ..] => @set_product(words[1..].join(" "))
    ["path", name, low, "to", high, "kHz"] => @add_path(name, low, high)
    ["amplifier", name, budget, "mW", "on", _, ..] => @add_limit(name, :power, budget, words[5..])
    ["span", name, budget, "kHz", "on", _, ..] => @add_limit(name, :span, budget, words[5..])
    ["slots", name, budget, "on", _, ..] => @add_limit(name, :slots, budget, words[4..])
    ["slots", name, budget, "of", width, "kHz", "on", _, ..] => {
      @add_limit(name, :sized_slots(read_slot_width(width)), budget, words[7..])
    }
    [keyword, ..] => fail LineError { mistake: :bad_statement, message: "expected {form(keyword)}" }
  }
}

table form(keyword: Str) -> Str {
  "product"   => "product NAME"
  "path"      => "path NAME LOW to HIGH kHz"
  "amplifier" => "amplifier NAME POWER mW on PATHS"
  "span"      => "span NAME WIDTH kHz on PATHS"
  "slots"     => "slots NAME COUNT on PATHS, or slots NAME COUNT of WIDTH kHz on PATHS"
  else        => "product, path, amplifier, span or slots"
}

fn Draft.set_product(edit self, name: Str) {
  if @product is not none {
    fail LineError { mistake: :repeated_name, message: "the product is already named" }
  }

  @product = name
}

fn Draft.add_path(edit self, name: Str, low: Str, high: Str) {
  if @path_indexes.has(name) {
    fail LineError { mistake: :repeated_name, message: "there's already a path {name}" }
  }

  path = Path { name, low_khz: read_number(low), high_khz: read_number(high) }
  if path.low_khz >= path.high_khz {
    fail LineError { mistake: :empty_range, message: "path {name} has to end above its start" }
  }

  @path_indexes[name] = @paths.size
  @paths.push(path)
}

fn Draft.add_limit(edit self, name: Str, measure: Measure, budget: Str, path_names: [Str]) {
  if not @limit_names.add(name) {
    fail LineError { mistake: :repeated_name, message: "there's already a limit {name}" }
  }

  var limit = Limit { name, measure, budget: read_number(budget), paths: BitSet.new() }
  for path_name in path_names {
    path = @path_indexes.get(path_name) else fail LineError {
      mistake: :unknown_path,
      message: "no path {path_name} is declared above",
    }

    // A repeat is probably a slip for another path, which would then escape the limit.
    if not limit.paths.add(path) {
      fail LineError { mistake: :repeated_name, message: "path {path_name} is listed twice" }
    }
  }

  @limits.push(limit)
}

fn read_number(word: Str) -> u32 {
  if word.to_u64() is some(wide) and u32.of(wide) is some(number) { return number }
  fail LineError {
    mistake: :bad_number,
    message: "{word} isn't a whole number from 0 to {u32.max_value()}",
  }
}

fn read_slot_width(word: Str) -> Positive {
  Positive.of(read_number(word))
    else fail LineError { mistake: :bad_number, message: "a slot can't be 0 kHz wide" }
}
