import ./held { Held }
import ./helpers { problems_of }

fn problems(text: Str) -> List<Text> {
  problems_of(() => {
    for row in rows.read(:tickets, text, [], ["member", "kg", "yield", "amount", "note"]) {
      check_note(row) catch problem { fail Held.by(:tickets, [problem]) }
    }
  })
}

test "a note that's just a number is in doubt after a figure of digits alone" {
  column = each("kg", "yield", "amount")
  note = each("9", "050", "200.00", "200.", ".5", "99999999999999999999.999")
  line = each("20,{note}", "\"20\",\"{note}\"", " 20 ,\t{note} ")
  advice = "so retype the figure, or add a word to the note"
  expect problems("{column.upper_ascii()},Note\n{line}")
    == ["2: a comma may have split the {column} \"20,{note}\", {advice}"]
}

test "any other note isn't the rest of a figure" {
  note = each("", ".", "1.2.2026", "-5", "50 litres", "Cheque 1235", "12 35", `"1,5"`)
  expect problems("amount,note\n20,{note}").is_empty()
}

test "a figure with more than digits wasn't split" {
  expect problems("amount,note\n{each("400.00", `"50,50"`, "+400")},1234").is_empty()
}

test "only the figure just before the note can have run into it" {
  text = each("amount,member,note\n20,1,9", "note,amount\n9,20", "member,amount\n1,20")
  expect problems(text).is_empty()
}

test "a comma splits nothing in a file with another separator" {
  expect problems("amount,note\n20,9".replace(",", each(";", "\t", "|"))).is_empty()
}
