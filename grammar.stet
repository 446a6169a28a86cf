// Says what a sheet's text means, as README.md and NOTES.md describe it. None of this is built, and
// it calls nothing in the compiler.

import bitset { BitSet }
import ./compile { Mistake }
import ./sheet { Limit, Measure, Path }

// What one line says. Its numbers are still words, which may not be numbers at all.
pub spec type Statement =
  | blank
  | product(List<u8>)
  | path(PathLine)
  | limit(LimitLine)
  | unreadable(Mistake)

pub spec data PathLine { name: List<u8>, low: List<u8>, high: List<u8> }
pub spec data LimitLine { name: List<u8>, kind: Kind, budget: List<u8>, paths: List<List<u8>> }
pub spec type Kind = amplifier | span | slots | slots_of(List<u8>) | antenna

pub spec fn statements_in(text: [u8]) -> List<Statement> {
  body = if text.starts_with([0xEF, 0xBB, 0xBF]) { text[3..] } else { text }
  body.line_list().map(line => statement_on(line))
}

pub spec fn statement_on(line: [u8]) -> Statement {
  opaque
  code = line.cut('#').0
  if not is_utf8(code) { return :unreadable(:not_utf8) }
  if code.has(0) or has_line_break(line.trim()) { return :unreadable(:bad_statement) }
  statement_of(code.word_list())
}

// Apart from LF, these are all the characters after which Unicode requires a new line.
spec fn has_line_break(text: [u8]) -> Bool {
  text.contains("\r")
    or text.contains("\x0b")
    or text.contains("\x0c")
    or text.contains("\u{85}")
    or text.contains("\u{2028}")
    or text.contains("\u{2029}")
}

pub spec fn statement_of(words: [[u8]]) -> Statement {
  if words.size == 0 { return :blank }
  if words.size >= 2 and words[0] == "product" { return :product(words[1..].join(" ")) }
  if words.size == 6 and words[0] == "path" and words[3] == "to" and words[5] == "kHz" {
    return :path(PathLine { name: words[1], low: words[2], high: words[4] })
  }

  if words.size > 5 and words[0] == "amplifier" and words[3] == "mW" and words[4] == "on" {
    :limit(LimitLine { name: words[1], kind: :amplifier, budget: words[2], paths: words[5..] })
  } else if words.size > 5 and words[0] == "span" and words[3] == "kHz" and words[4] == "on" {
    :limit(LimitLine { name: words[1], kind: :span, budget: words[2], paths: words[5..] })
  } else if words.size > 5 and words[0] == "antenna" and words[3] == "kHz" and words[4] == "on" {
    :limit(LimitLine { name: words[1], kind: :antenna, budget: words[2], paths: words[5..] })
  } else if words.size > 4 and words[0] == "slots" and words[3] == "on" {
    :limit(LimitLine { name: words[1], kind: :slots, budget: words[2], paths: words[4..] })
  } else if words.size > 7
      and words[0] == "slots"
      and words[3] == "of"
      and words[5] == "kHz"
      and words[6] == "on" {
    :limit(LimitLine {
      name: words[1],
      kind: :slots_of(words[4]),
      budget: words[2],
      paths: words[7..],
    })
  } else {
    :unreadable(:bad_statement)
  }
}

pub spec fn number(word: [u8]) -> Int? {
  is_digits = word.size > 0 and every byte in word { '0' <= byte <= '9' }
  if is_digits and value_of_digits(word, 10) <= 4294967295 {
    value_of_digits(word, 10)
  } else {
    none
  }
}

// Some statements, sorted by kind and otherwise in order.
pub spec data Contents {
  products: List<List<u8>> = [],
  paths: List<PathLine> = [],
  limits: List<LimitLine> = [],
}

pub spec fn contents_of(statements: [Statement]) -> Contents {
  last = statements.last() else return Contents {}
  contents_of(statements[..statements.size - 1]).plus(last)
}

pub spec fn Contents.plus(self, statement: Statement) -> Contents {
  match statement {
    :product(name) => Contents { ..self, products: @products + [name] }
    :path(line) => Contents { ..self, paths: @paths + [line] }
    :limit(line) => Contents { ..self, limits: @limits + [line] }
    :blank | :unreadable(_) => self
  }
}

// Says that these are just the paths and limits that are stated, in order.
pub spec fn Contents.describes(self, paths: [Path], limits: [Limit]) -> Bool {
  paths.size == @paths.size
    and limits.size == @limits.size
    and every i, path in paths { @paths[i].describes(path) }
    and every i, limit in limits {
      @limits[i].describes(limit) and names_just(@limits[i].paths, limit.paths, paths)
    }
}

pub spec fn PathLine.describes(self, path: Path) -> Bool {
  @name == path.name.bytes and number(@low) == path.low_khz and number(@high) == path.high_khz
}

pub spec fn LimitLine.describes(self, limit: Limit) -> Bool {
  @name == limit.name.bytes and number(@budget) == limit.budget and @kind.describes(limit.measure)
}

pub spec fn Kind.describes(self, measure: Measure) -> Bool {
  match self {
    :amplifier => measure is :power
    :span => measure is :span
    :slots => measure is :slots
    :slots_of(width) => measure is :sized_slots(khz) and number(width) == khz
    :antenna => measure is :gap
  }
}

// Says that each of these names is a path's, and that the set has those paths and no others.
pub spec fn names_just(names: [[u8]], set: BitSet, paths: [Path]) -> Bool {
  every name in names {
    any path in paths { path.name.bytes == name }
  }
    and every i: Int {
      set.has(i) == (0 <= i < paths.size and names.has(paths[i].name.bytes))
    }
}

// What's wrong with the statement at an index, given those above it.
pub spec fn mistake_at(statements: [Statement], index: Int) -> Mistake? {
  require 0 <= index < statements.size

  contents_of(statements[..index]).mistake_in(statements[index])
}

pub spec fn Contents.mistake_in(self, next: Statement) -> Mistake? {
  opaque
  match next {
    :blank => none
    :unreadable(mistake) => mistake
    :product(_) => if @products.is_empty() { none } else { :repeated_name }
    :path(line) => @mistake_in_path(line)
    :limit(line) => @mistake_in_limit(line)
  }
}

pub spec fn Contents.mistake_in_path(self, line: PathLine) -> Mistake? {
  if @has_path(line.name) { return :repeated_name }
  low = number(line.low) else return :bad_number
  high = number(line.high) else return :bad_number
  if low < high { none } else { :empty_range }
}

pub spec fn Contents.mistake_in_limit(self, line: LimitLine) -> Mistake? {
  if line.kind is :slots_of(width) and (number(width) else 0) == 0 { return :bad_number }
  if @has_limit(line.name) { return :repeated_name }
  if number(line.budget) is none { return :bad_number }
  if @mistake_in_list(line.paths) is some(mistake) { return mistake }
  is_second = line.kind is :antenna and any name in line.paths { @has_antenna_on(name) }
  if is_second { :second_antenna } else { none }
}

pub spec fn Contents.mistake_in_list(self, names: [[u8]]) -> Mistake? {
  if every at in 0..names.size { @may_list(names, at) } { return none }

  repeat_is_first = any at, name in names {
    names[..at].has(name) and every earlier in 0..at { @may_list(names, earlier) }
  }

  if repeat_is_first { :repeated_name } else { :unknown_path }
}

pub spec fn Contents.may_list(self, names: [[u8]], at: Int) -> Bool {
  require 0 <= at < names.size

  @has_path(names[at]) and not names[..at].has(names[at])
}

pub spec fn Contents.has_path(self, name: [u8]) -> Bool {
  any line in @paths { line.name == name }
}

pub spec fn Contents.has_limit(self, name: [u8]) -> Bool {
  any line in @limits { line.name == name }
}

pub spec fn Contents.has_antenna_on(self, path_name: [u8]) -> Bool {
  any line in @limits { line.kind is :antenna and line.paths.has(path_name) }
}
