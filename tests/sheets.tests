// Compiles large sheets that are written in every layout, with and without mistakes. The proofs
// take grammar.stet and Stet's text functions on trust, and these tests don't.

import bitset { BitSet }
import random
import /compile { Mistake, SheetError, compile }
import /sheet { Limit, Measure, Path, Positive }

// A sheet's statements, with one space between words, and what they should compile to.
data Drawn { statements: List<Text> = [], paths: List<Path> = [], limits: List<Limit> = [] }

// Names that look like keywords, numbers or each other. A path and a limit may share one.
const awkward_names: List<Text> = [
  "on", "of", "A", "a", "AA", "kHz", "path", "0", "00", "Å", "天线",
]

fn name_at(index: Int) -> Text { awkward_names.get(index) else "N{index}" }

fn pick(edit rng: random.Rng, texts: [Text]) -> Text { texts[rng.below(texts.size)] }

fn draw_number(edit rng: random.Rng, low: Int, high: Int = 4294967295) -> u32 {
  u32([low, high, rng.between(low, high)][rng.below(3)])
}

fn Drawn.add_path(edit self, edit rng: random.Rng) {
  name = name_at(@paths.size)
  low_khz = draw_number(edit rng, 0, 4294967294)
  high_khz = draw_number(edit rng, low_khz + 1)
  @statements.push("path {name} {Int(low_khz).zero_pad(rng.below(25))} to {high_khz} kHz")
  @paths.push(Path { name, low_khz, high_khz })
}

fn Drawn.add_limit(edit self, edit rng: random.Rng) {
  name = name_at(@limits.size)
  budget = draw_number(edit rng, 0)
  width = Positive(draw_number(edit rng, 1))
  var listed = List.filled_by(@paths.size, i => Size(i))
  rng.shuffle(edit listed)
  listed.truncate(rng.between(1, if rng.chance(0.8) { 3 } else { listed.size }))
  paths = BitSet.of(listed)
  has_antenna = @limits.any(limit => limit.measure is :gap and limit.paths.has_any(paths))
  (measure, start) = match rng.below(5) {
    0 => (Measure.power, "amplifier {name} {budget} mW")
    1 => (Measure.span, "span {name} {budget} kHz")
    2 => (Measure.slots, "slots {name} {budget}")
    3 if not has_antenna => (Measure.gap, "antenna {name} {budget} kHz")
    else => (Measure.sized_slots(width), "slots {name} {budget} of {width} kHz")
  }

  @statements.push("{start} on {listed.map(i => name_at(i)).join(" ")}")
  @limits.push(Limit { name, measure, budget, paths })
}

// Paths and limits are mixed together, and the product may be named anywhere.
fn draw_sheet(edit rng: random.Rng, path_count: Int) -> Drawn {
  var drawn = Drawn {}
  for _ in 0..path_count {
    drawn.add_path(edit rng)
    while drawn.limits.is_empty() or rng.chance(0.5) { drawn.add_limit(edit rng) }
  }

  drawn.statements.insert(rng.between(0, drawn.statements.size), "product path on Å")
  drawn
}

// Returns a text with these statements, and the number of the line that each is on.
fn lay_out(edit rng: random.Rng, statements: [Text]) -> (List<u8>, List<Int>) {
  var text: List<u8> = if rng.chance(0.3) { [0xEF, 0xBB, 0xBF] } else { [] }
  var line_numbers = List<Int>(), line = 1
  for i, statement in statements {
    while rng.chance(0.2) {
      text.extend(pick(edit rng, ["\n", " \t\r\n", "#\n", "# slots hidden 0 on on\n"]))
      line += 1
    }

    line_numbers.push(line)
    text.extend(pick(edit rng, ["", "  ", "\t"]))
    text.extend(statement.replace(" ", pick(edit rng, [" ", "\t", "  \t "])))
    text.extend(pick(edit rng, ["", " ", "#A", " # a # AA"]))
    if rng.chance(0.1) { text.extend(['#', 0xE9, 0]) }
    if i + 1 < statements.size or rng.chance(0.5) { text.extend(pick(edit rng, ["\n", "\r\n"])) }
    line += 1
  }

  (text, line_numbers)
}

test "a sheet of any size and layout compiles to what it says" {
  var rng = random.new(each(0..12))
  drawn = draw_sheet(edit rng, each(1, 2, 12, 64, 65, 200))
  sheet = compile(lay_out(edit rng, drawn.statements).0)
  expect sheet.product_name() == "path on Å" and sheet.path_list() == drawn.paths
  for i, path in drawn.paths { expect sheet.find_path(path.name) == i }

  expect sheet.limits.size == drawn.limits.size
  for i, wanted in drawn.limits {
    limit = sheet.limits[i]
    expect sheet.limit_name(i) == wanted.name and limit.measure == wanted.measure
    expect limit.budget == wanted.budget and limit.paths.list() == wanted.paths.list()
  }
}

// Each of these is wrong after any drawn sheet, whose first path and first limit are called "on".
const wrong_statements: List<(Text, Mistake)> = [
  ("Amplifier X 1 mW on on", :bad_statement),
  ("amplifier X 1 MW on on", :bad_statement),
  ("amplifier X 1 kHz on on", :bad_statement),
  ("amplifier X 1 mW on # on", :bad_statement),
  ("amplifier X 40 000 mW on on", :bad_statement),
  ("span X 1 mW on on", :bad_statement),
  ("slots X 1 of 5 MHz on on", :bad_statement),
  ("slots X 1 of 5 kHz on", :bad_statement),
  ("path X 1 to 2 kHz on", :bad_statement),
  ("antenna X 1 mW on on", :bad_statement),
  ("on", :bad_statement),
  ("antenna X -1 kHz on on", :bad_number),
  ("amplifier X 40,000 mW on on", :bad_number),
  ("span X 1e3 kHz on on", :bad_number),
  ("slots X 0x10 on on", :bad_number),
  ("slots X 1 of 00 kHz on on", :bad_number),
  ("slots X 1 of 4294967297 kHz on on", :bad_number),
  ("path X 0 to 18446744073709551617 kHz", :bad_number),
  ("path X 2 to 1 kHz", :empty_range),
  ("product path on Å", :repeated_name),
  ("path on 1 to 2 kHz", :repeated_name),
  ("span on 1 kHz on on", :repeated_name),
  ("antenna on 0 kHz on on", :repeated_name),
  ("antenna X 0 kHz on on on", :repeated_name),
  ("slots X 1 on on on", :repeated_name),
  ("slots X 1 on on ON", :unknown_path),
  ("slots X 1 on on, on", :unknown_path),
  ("slots X 1 on on below", :unknown_path),
]

test "the first mistake in a long sheet is reported, with its line" {
  var rng = random.new(each(0..4))
  good = draw_sheet(edit rng, each(1, 70)).statements
  for (statement, mistake) in wrong_statements {
    rest: List<Text> = [statement, "path below 1 to 2 kHz", "another mistake"]
    (text, line_numbers) = lay_out(edit rng, good + rest)
    line = line_numbers[good.size]
    expect compile(text) fails error
      and error.mistake == mistake
      and error.line == line
      and error.message.starts_with("line {line}: ")
  }
}

// Every character up to U+3000, which is the last that Unicode counts as white space.
fn characters() -> List<Char> {
  List.filled_by(0x3001, code => Char.of(u32(code)) else never)
}

// Takes std's word for it, and not the compiler's.
fn ends_a_line(c: Char) -> Bool { c.is_space() and c.is_unsafe_to_print() and c != '\t' }

test "no line break can hide a limit, and nothing else ends a comment" {
  for c in characters() {
    start = "path A 1 to 2 kHz\nproduct P"
    limit = "amplifier PA 1 mW on A"
    if not ends_a_line(c) {
      expect compile("{start} # A comment.{c}{limit}").limits.is_empty()
      continue
    }

    for above in ["", " # A comment.", "\n#", "\nslots S 1 on A"] {
      text = "{start}{above}{c}{limit}"
      if c == '\n' {
        expect compile(text).limits.any(found => found.name == "PA")
      } else {
        expect compile(text) fails error and error.mistake == :bad_statement
      }
    }
  }
}

// Returns an error's message, or else the sheet's names, which are all that a reason quotes from
// it.
fn texts_from(sheet_text: [u8]) -> List<Text> {
  sheet = compile(sheet_text) catch error { return [error.message] }
  sheet.paths.map(path => path.name) + sheet.limits.map(limit => limit.name) + [sheet.product]
}

test "wherever a sheet has a zero byte, C is given no text that it would cut short" {
  var rng = random.new(each(0..8))
  (good, _) = lay_out(edit rng, draw_sheet(edit rng, 3).statements)
  for at in 0..=good.size {
    var damaged = copy good
    damaged.insert(at, 0)
    for text in texts_from(damaged) { expect not text.bytes.has(0) }
  }
}

test "a sheet in UTF-16 or UTF-32 is reported for its encoding, however its lines begin and end" {
  unit_size = each(2, 4)
  is_big_endian = each(false, true)
  lines: List<Text> = [each("", "# A comment.", "product P"), "path A 1 to 2 kHz"]
  var text = List<u8>()
  for c in "\u{feff}{lines.join(each("\n", "\r\n", "\r"))}".chars {
    unit = copy u32(Int(c)).le_bytes()[..unit_size]
    text.extend(if is_big_endian { unit.reversed() } else { unit })
  }

  expect compile(text) fails SheetError { mistake: :not_utf8, line: 1, .. }
}
