import ./helpers { problems_of }

fn cells(text: Str) -> List<Text> {
  read(text, ["name", "kg"], ["note"])
    .map(row => "{row.line}|{row.cell("name")}|{row.cell("kg")}|{row.cell("note")}")
}

fn problems(text: Str) -> List<Text> {
  problems_of(() => { _ = cells(text) })
}

test "columns are found by name, in any order and any case" {
  expect cells("Note, KG ,name\nlate,12,Ana\n") == ["2|Ana|12|late"]
}

test "a file from a European spreadsheet is read" {
  expect cells("\u{feff}name;kg\r\nRuiz, Ana;12,5\r\n") == ["2|Ruiz, Ana|12,5|"]
}

test "blank rows are skipped, and still counted as lines" {
  expect cells("name,kg\n\n,\nAna,1\n") == ["4|Ana|1|"]
}

test "a cell's spaces and control characters are tidied" {
  expect cells("name,kg\n\" Ana\t Ruiz\x1b\",1\n") == ["2|Ana Ruiz\u{fffd}|1|"]
}

test "missing and unknown columns are named" {
  expect problems("name,kilos\n") == [`the column "kg" is missing`, `the column "kilos" is unknown`]
  expect problems("") == [`the column "name" is missing`, `the column "kg" is missing`]
}

test "a decimal comma can't spill into the next column" {
  expect problems("name,kg\nAna,1\nBo,12,5\n")
    == ["3: a row has a different number of cells than the header"]
}

test "ditto marks can't swallow the rows between them" {
  expect problems("name,kg,note\nAna,1,late\nBo,2,\"\nCy,3,\"\n")
    == ["3: a cell in quotes runs over several lines, so it may be hiding other rows"]
}
