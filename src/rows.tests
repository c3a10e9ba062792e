import ./helpers { Separator, problems_of }

fn cells(text: Str) -> List<Text> {
  read(:tickets, text, ["name", "kg"], ["note"])
    .map(row => "{row.line}|{row.cell("name")}|{row.cell("kg")}|{row.cell("note")}")
}

fn problems(text: Str) -> List<Text> {
  problems_of(() => { _ = cells(text) })
}

test "columns are found by name, in any order and any case" {
  expect cells("Note, KG ,name\nlate,12,Ana\n") == ["2|Ana|12|late"]
}

test "a file from a European spreadsheet is read" {
  expect cells("\u{feff}name;kg\r\nRuiz, Ana;12,5\r\n") == ["2|Ruiz, Ana|12,5|"]
}

test "blank rows are skipped, and still counted as lines" {
  expect cells("name,kg\n\n,\nAna,1\n") == ["4|Ana|1|"]
}

table Filling | written: Str     | meaning: Str {
  blank       | ""               | ""
  spaces      | "  "             | ""
  word        | "Ana"            | "Ana"
  figure      | "12.5"           | "12.5"
  separators  | `"1,5; ""net"""` | `1,5; "net"`
}

// The proofs start from these rows, so they wouldn't notice one that was lost here.
test "every row with anything in it is read, each cell under its own column" (
  lines: List<[Filling; 3]>,
  has_semicolons: Bool,
  has_carriage_returns: Bool,
) {
  separator = if has_semicolons { ";" } else { "," }
  ending = if has_carriage_returns { "\r\n" } else { "\n" }
  var text = ["note", "name", "kg"].join(separator), expected = List<Text>()
  for at, line in lines {
    text.add("{ending}{line.map(filling => filling.written).join(separator)}")
    if line.any(filling => not filling.meaning.is_empty()) {
      expected.push("{at + 2}|{line[1].meaning}|{line[2].meaning}|{line[0].meaning}")
    }
  }

  expect cells(text) == expected
}

test "a cell's spaces and control characters are tidied" {
  expect cells("name,kg\n\" Ana\t Ruiz\x1b\",1\n") == ["2|Ana Ruiz\u{fffd}|1|"]
}

test "missing and unknown columns are named" {
  expect problems("name,kilos\n") == [`the column "kg" is missing`, `the column "kilos" is unknown`]
  expect problems("") == [`the column "name" is missing`, `the column "kg" is missing`]
}

test "problems are listed by line, and those about the whole file come last" {
  lines: List<Int?> = [none, 10, 2]
  held = Held.by(:tickets, lines.map(line => Problem { line, message: "" }))
  expect held.problems.map(problem => problem.line) == [2, 10, none]
}

test "a second column of the same name can't hide the first" {
  expect problems("name,kg,{each("kg", " KG")}\nAna,1,2\n") == ["1: two columns have the same name"]
}

test "a decimal comma can't spill into the next column" {
  expect problems("name,kg\nAna,1\nBo,12,5\n")
    == ["3: a row has a different number of cells than the header"]
}

test "ditto marks can't swallow the rows between them" {
  expect problems("name,kg,note\nAna,1,late\nBo,2,\"\nCy,3,\"\n")
    == ["3: a cell in quotes runs over several lines, so it may be hiding other rows"]
}

test "nor can they in another column, or with a file's other line endings" {
  text = each("note,name,kg\n\",Bo,2\n\",Cy,3\n", "name,note,kg\r\nBo,\",2\r\nCy,\",3\r\n")
  expect problems(text)
    == ["2: a cell in quotes runs over several lines, so it may be hiding other rows"]
  expect problems("name,kg,note\rBo,2,\"\rCy,3,\"\r") == ["1: a CR isn't followed by an LF"]
}

test "nor can they in rows that were pasted in with CR alone between them" {
  expect problems("name,kg,note\nBo,2,\"\rCy,3,\"\n")
    == ["2: a cell in quotes runs over several lines, so it may be hiding other rows"]
}

table LineEnding | text: Str {
  lf             | "\n"
  crlf           | "\r\n"
  cr             | "\r"
}

table Note | written: Str {
  blank    | ""
  word     | "late"
  quoted   | `"late"`
  ditto    | `"`
}

// Random files would nearly all be refused for some other fault, so this tries every short one.
test "whatever its quotes and line endings, a file is refused or has all of its lines read" {
  endings = [each(LineEnding.all), each(LineEnding.all), each(LineEnding.all)]
  notes = [each(Note.all), each(Note.all), each(Note.all)]
  var text = "name,kg,note"
  for at in 0..3 { text.add("{endings[at].text}Ana,{at},{notes[at].written}") }

  found = read(:tickets, text, ["name", "kg", "note"]) catch _ {
    expect endings.has(:cr) or notes.has(:ditto)
    return
  }

  expect found.map(row => "{row.cell("kg")}") == ["0", "1", "2"]
}

table Padding | text: Str {
  bare        | ""
  space       | " "
  tab         | "\t"
  tabs        | "\t\t"
}

// Lines come in runs, so that one kind can fill the top of the file, or be pushed out of it.
type Repeats = Int where 1 <= it <= 30
data Run { padding: Padding, in_note: Separator, repeats: Repeats }

test "how a line is split never depends on the other lines, or on their order" (
  separator: Separator,
  header_padding: Padding,
  runs: List<Run>,
) {
  gap = "{separator.text}{if separator == :tab { "" } else { header_padding.text }}"
  var text = "{each("", "\u{feff}\r\n")}name{gap}kg{gap}note", expected = List<Text>()
  for run in runs {
    between = "{separator.text}{if separator == :tab { "" } else { run.padding.text }}"
    mark = if run.in_note == separator { " " } else { run.in_note.text }
    for _ in 0..run.repeats {
      text.add("\nAna{between}12{between}a{mark}b")
      expected.push("Ana|12|a{mark.replace("\t", " ")}b")
    }
  }

  expect read(:tickets, text, ["name", "kg", "note"])
      .map(row => "{row.cell("name")}|{row.cell("kg")}|{row.cell("note")}")
    == expected
}
