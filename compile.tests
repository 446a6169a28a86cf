const sample = """
  # A comment, and then a blank line.

  product Heron  2T   # Two paths.
  path A 1805000 to 1880000 kHz
  path B 2110000 to 2170000 kHz
  amplifier PA 40000 mW on A B
  span filter 60000 kHz on A
  slots streams 3 on B
  slots DSP 6 of 20000 kHz on B A
  """

// Returns what's wrong with a line that follows a product and a path called A.
fn error_in(line: Str) -> (Mistake, Text)? {
  _ = compile("product P\npath A 10 to 20 kHz\n{line}") catch e { return (e.mistake, e.message) }
  none
}

test "a sheet compiles to its paths and limits, in order" {
  sheet = compile(sample)
  expect sheet.product_name() == "Heron 2T"
  expect sheet.path_list() == [
    Path { name: "A", low_khz: 1805000, high_khz: 1880000 },
    Path { name: "B", low_khz: 2110000, high_khz: 2170000 },
  ]
  expect sheet.limits.map(limit => limit.name) == ["PA", "filter", "streams", "DSP"]
  expect sheet.limits.map(limit => limit.measure) == [:power, :span, :slots, :sized_slots(20000)]
  expect sheet.limits.map(limit => limit.budget) == [40000, 60000, 3, 6]
  expect sheet.limits.map(limit => limit.paths.list()) == [[0, 1], [0], [1], [0, 1]]
}

test "paths and limits can be looked up" {
  sheet = compile(sample)
  expect sheet.find_path("B") == 1 and sheet.find_path("b") is none
  expect sheet.limit_name(3) == "DSP" and sheet.limit_name(each(-1, 4)) is none
}

test "a sheet from a Windows editor compiles" {
  text = concat([[0xEF, 0xBB, 0xBF], "product P\r\npath\tA 1 to 2 kHz # caf", [0xE9], "\r\n"])
  expect compile(text).path_list() == [Path { name: "A", low_khz: 1, high_khz: 2 }]
}

test "a sheet that Windows saved as UTF-16 is said not to be UTF-8" {
  var text: List<u8> = [0xFF, 0xFE]
  for byte in "product P\r\npath A 1 to 2 kHz\r\n".bytes { text.extend([byte, 0]) }
  expect compile(text) fails error and error.message == "line 1: the text isn't UTF-8"
}

test "a limit that follows a lone CR isn't lost" {
  first = each("product P", "# A comment.", "slots S 1 on A  # A comment.")
  expect compile("path A 1 to 2 kHz\n{first}\ramplifier PA 1 mW on A\n") fails error
    and error.mistake == :bad_statement
    and error.message == "line 2: a line has to end with LF or CR LF, and not just CR"
}

test "a limit that follows a line break from a word processor isn't lost" {
  (line_break, name) = each(("\x0b", "a vertical tab"), ("\u{2028}", "U+2028"))
  expect error_in("# A comment.{line_break}amplifier PA 1 mW on A")
    == (:bad_statement, "line 3: a line has to end with LF or CR LF, and not {name}")
}

test "a spare CR at either end of a line hides nothing, and is accepted" {
  expect error_in("slots S 1 on A\r\r\n\rslots T 1 on A\r") is none
}

test "a page break between two lines is accepted" {
  expect error_in("\x0c\n\x0cslots S 1 on A\x0c") is none
}

test "a path can't pass for another by having a zero byte in its name" {
  expect error_in("path A\x00B 1 to 2 kHz") == (:bad_statement, "line 3: the text has a zero byte")
}

test "a number is whole, and fits in 32 bits" {
  expect error_in("amplifier PA {each("0", "4294967295")} mW on A") is none
  word = each("-1", "+1", "1.5", "40W", "4294967296", "99999999999999999999999")
  expect error_in("amplifier PA {word} mW on A")
    == (:bad_number, "line 3: {word} isn't a whole number from 0 to 4294967295")
}

test error_in {
  "mixer M"                        => (:bad_statement, "line 3: expected product, path, amplifier, span, slots or antenna")
  "product"                        => (:bad_statement, "line 3: expected product NAME")
  "path B 1 to 2 MHz"              => (:bad_statement, "line 3: expected path NAME LOW to HIGH kHz")
  "amplifier PA 40 W on A"         => (:bad_statement, "line 3: expected amplifier NAME POWER mW on PATHS")
  "span S 5 kHz on"                => (:bad_statement, "line 3: expected span NAME WIDTH kHz on PATHS")
  "slots S 2 of 0 kHz on A"        => (:bad_number, "line 3: a slot can't be 0 kHz wide")
  "path B 5 to 5 kHz"              => (:empty_range, "line 3: path B has to end above its start")
  "product Q"                      => (:repeated_name, "line 3: the product is already named")
  "path A 1 to 2 kHz"              => (:repeated_name, "line 3: there's already a path A")
  "slots S 1 on A\nslots S 2 on A" => (:repeated_name, "line 4: there's already a limit S")
  "slots S 1 on A A"               => (:repeated_name, "line 3: path A is listed twice")
  "antenna X 0 on A"               => (:bad_statement, "line 3: expected antenna NAME GAP kHz on PATHS")
  "slots S 1 on A B"               => (:unknown_path, "line 3: no path B is declared above")
}

test "a path can only have one antenna" {
  first = "path B 1 to 2 kHz\nantenna X 0 kHz on A\n"
  expect error_in(first + "antenna Y 5 kHz on B\nspan S 1 kHz on A B") is none
  expect error_in(first + "antenna Y 5 kHz on B A")
    == (:second_antenna, "line 5: path A already has an antenna")
  expect error_in(first + "antenna Y 5 kHz on A C")
    == (:unknown_path, "line 5: no path C is declared above")
}

test "a sheet needs a product and a path, in UTF-8" {
  expect compile("") fails SheetError { mistake: :no_product, line: 0, .. }
  expect compile("product P") fails SheetError { mistake: :no_paths, line: 0, .. }
  expect compile(concat(["product ", [0xFF]])) fails SheetError { mistake: :not_utf8, line: 1, .. }
}
