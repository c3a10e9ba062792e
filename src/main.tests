// These tests run the real main, and the real Python, on a simulated machine.
import server/scenarios {
  CommandResult, check_all_or_nothing, check_concurrent, read_file, run_command, write_file,
}
import csv
import sim
import ./amounts { Money }
import ./calculator { Calculator, Delivery }
import ./helpers { after_void, full_header, no_previous, short_header, small_terms }

const example_terms: [u8] = embed "../example/terms.csv"
const example_tickets: [u8] = embed "../example/tickets.csv"

const mill_terms = """
  kind,name,value
  season,Mill 2026,
  sale,Bulk oil,1000.00
  cost,Milling,100.00
  grade,Virgin,0
  grade,Rejected,-100
  yield,lowest,8
  yield,highest,30
  member,Ana,1
  member,Luis,2

  """

const three_members = "{mill_terms}member,Eva,3\n"

const renumbered_terms =
  three_members.replace("Ana,1", "Ana,11").replace("Luis,2", "Luis,9").replace("Eva,3", "Eva,10")

const lean_terms = three_members.replace("1000.00", "200.00").replace("100.00", "500.00")
const milling = "fee,Milling,9.00\n"
const both_totals = "total,loads,3\ntotal,kg,3500.5\n"

const two_loads = "{full_header}1,1,1000,20,virgin,,\n2,2,1500.5,20,virgin,,\n"
const three_loads = "{two_loads}3,1,1000,20,rejected,,\n"

// Ana and Luis each earn half of the pot.
const even_loads = "{full_header}1,1,1000,20,virgin,,\n2,2,1000,20,virgin,,\n"

// Ana earns two thirds of the pot, and Luis a third.
const uneven_loads = "{short_header}1,1,1000,20,virgin\n2,2,500,20,virgin\n"

const receipts_header = "receipt,member,kind,amount\n"
const header_with_note = "receipt,member,kind,amount,note\n"

// With one of these, what Ana still owes in the printed totals shows her share.
fn advance_to_ana(amount: Int) -> Text { "{receipts_header}1,1,advance,{amount}\n" }

fn with_tool(scene: fn()) {
  files: List<(Str, [u8])> = [
    ("terms", small_terms),
    ("tickets", "{short_header}1,1,300,20,virgin\n2,2,100,20,virgin\n"),
    ("other", "{short_header}1,10,100,20,virgin\n"),
  ]
  scenarios.run(main, autostart: false, files: files, scene)
}

// Writes the season's files, and runs the command on them.
fn run_season(
  terms_text: Str,
  tickets_text: Str,
  receipts_text: Str? = none,
  out: Str = "out",
) -> CommandResult {
  write_file("terms", terms_text)
  write_file("tickets", tickets_text)
  text = receipts_text else return run_command("terms tickets {out}")
  write_file("receipts.csv", text)
  run_command("terms tickets {out} --receipts receipts.csv")
}

fn mill_summary(counts: Str, out: Str = "out") -> CommandResult {
  stdout = """
    Mill 2026: 2 members, {counts}
    Sales    1,000.00
    Costs      100.00
    Payouts    900.00
    Saved in {out}

    """
  CommandResult { stdout }
}

// `figures` has the nine totals, with spaces between them.
fn itemized_summary(figures: Str, counts: Str = "2 loads, 0 void tickets") -> CommandResult {
  names = ["Sales", "Fees", "Oil", "Costs", "Shares", "Advances", "Debts", "Payouts", "Owed"]
  amounts = figures.words().list()
  width = amounts.map(amount => amount.size).max() else 0
  var stdout = "Mill 2026: 3 members, {counts}\n"
  for at, name in names {
    stdout.add("{name.pad_end(10)}{amounts[at].pad_start(width)}\n")
  }

  CommandResult { stdout: "{stdout}Saved in out\n" }
}

fn held_for(problems: [Str]) -> CommandResult {
  count = if problems.size == 1 { "1 problem" } else { "{problems.size} problems" }
  last_line = "olive-payouts: the payout is held up, with {count} to settle"
  CommandResult { exit_code: 1, stderr: "{problems.join("\n")}\n{last_line}\n" }
}

fn refusal(exit_code: u8, message: Str) -> CommandResult {
  CommandResult { exit_code, stderr: "olive-payouts: {message}\n" }
}

// Paying a season

test "a clean season is paid" with scenarios {
  with_tool(() => {
    summary = """
      Hill Mill 2026: 3 members, 2 loads, 0 void tickets
      Sales    1,200.00
      Costs      200.00
      Payouts  1,000.00
      Saved in out

      """
    expect run_command("terms tickets out") == CommandResult { stdout: summary }
    expect read_file("out/payouts.csv") is some(text)
      and text.contains("\n1,Ana,1,300.00,60,750.00\r")
    for (member, paid) in [(1, "750.00"), (2, "250.00"), (10, "0.00")] {
      expect read_file("out/statements/member-{member}.txt") is some(statement_text)
        and statement_text.contains("You are paid {paid}\n")
    }
  })
}

test "the example prints and saves what README.md shows" with scenarios {
  with_tool(() => {
    stdout = """
      San Isidro Olive Mill, 2026/27: 4 members, 7 loads, 1 void ticket
      Sales    10,795.50
      Costs     1,425.25
      Payouts   9,370.25
      Saved in payout

      """
    expect run_season(example_terms.utf8_lossy(), example_tickets.utf8_lossy(), out: "payout")
      == CommandResult { stdout }
    expect read_file("payout/payouts.csv") is some(written)
      and written.lines()[1..] == [
        "1,Ana Ruiz,2,3365.00,709.441,2721.18",
        "2,José Molina,2,3400.50,681.1036875,2612.48",
        "5,Carmen Vega,2,1700.00,349.296,1339.78",
        "12,Iñaki Soto,1,3080.00,703.087,2696.81",
      ]
  })
}

test "a tie goes to member 9 before 10 and 11, and that cent counts against an advance"
    with scenarios {
  with_tool(() => {
    terms_text = renumbered_terms.replace("1000.00", "1000.01")
    tickets_text =
      "{full_header}1,11,1000,20,virgin,,\n2,10,1000,20,virgin,,\n3,9,1000,20,virgin,,\n"
    expect run_season(terms_text, tickets_text, "{receipts_header}1,9,advance,300.01\n")
      == itemized_summary(
        "1,000.01 0.00 0.00 100.00 900.01 300.01 0.00 600.00 0.00",
        "3 loads, 0 void tickets",
      )
  })
}

test "the sheet follows the terms, and the statements and the totals don't" with scenarios {
  with_tool(() => {
    terms_text = """
      kind;name;value
      season;Mill 2026;
      sale;Bulk oil;1000,00
      cost;Milling;100,00
      grade;Extra;15
      grade;Virgin;0
      yield;lowest;8
      yield;highest;30
      member;"Ruiz; Ana";1
      member;Luis;2
      total;kg;3340,5
      """
    tickets_text = "{full_header}1,1,1840,17.6,extra,,\n2,2,1500.5,20,virgin,,\n"
    expect run_season(terms_text, tickets_text) == mill_summary("2 loads, 0 void tickets")
    written = read_file("out/payouts.csv") else panic("the payout was saved")
    expect csv.rows(written, ';') == [
      ["member", "name", "loads", "kg", "points", "payout"],
      ["1", "Ruiz; Ana", "1", "1840,00", "372,416", "498,39"],
      ["2", "Luis", "1", "1500,50", "300,1", "401,61"],
    ]
    expect written.starts_with("\u{feff}") and written.count("\r\n") == 3
    expect read_file("out/statements/member-1.txt") is some(text)
      and text.contains("You are paid 498.39\n")
  })
}

// Doubtful tickets, and void ones

test "doubtful tickets hold up the payout until they're settled" with scenarios {
  with_tool(() => {
    expect run_season(
      small_terms,
      "{short_header}1,1,300,20,virgin\n1,2,100,20,virgin\n3,2,100,81,virgin\n",
    )
      == held_for([
        "tickets, line 3: ticket 1 is a duplicate of the one on line 2",
        "tickets, line 4: a yield of 81% is impossible, as the terms allow 8.00% to 30.00%",
      ])
    expect read_file("out/payouts.csv") is none

    expect run_season(
      small_terms,
      "{short_header}1,1,300,20,virgin\n2,2,100,20,virgin\n3,2,100,18,virgin\n",
    ).exit_code == 0
  })
}

test "a duplicate is settled by voiding it, which the member's statement shows" with scenarios {
  with_tool(() => {
    tickets_text = """
      {full_header}1,2,300,20,virgin,void,This was Ana's load
      1,1,300,20,virgin,,
      2,2,100,20,virgin,,
      """
    expect run_season(small_terms, tickets_text).stdout.contains("2 loads, 1 void ticket\n")
    expect read_file("out/statements/member-2.txt") is some(bruno)
      and bruno.contains("You are paid 250.00\n")
      and bruno.contains("void, so they earn nothing:\nTicket 1: This was Ana's load\n")
    expect read_file("out/statements/member-1.txt") is some(ana) and not ana.contains("void")
  })
}

test "a season with every ticket void is held up" with scenarios {
  with_tool(() => {
    expect run_season(small_terms, "{full_header}1,1,300,20,virgin,void,Lost\n")
      == held_for(["tickets: no ticket earns any points, so there's nobody to pay"])
    expect read_file("out/payouts.csv") is none
  })
}

test "a figure that a comma has split holds up the payout" with scenarios {
  with_tool(() => {
    advice = "so retype the figure, or add a word to the note"
    expect run_season(three_members, even_loads, "{header_with_note}1,1,advance,1,200.00\n")
      == held_for([
        "receipts.csv, line 2: a comma may have split the amount \"1,200.00\", {advice}",
      ])
    expect run_season(
      three_members,
      "ticket,member,kg,grade,yield,note\n1,1,1000,virgin,20,9\n2,2,1000,virgin,20,\n",
    ) == held_for(["tickets, line 2: a comma may have split the yield \"20,9\", {advice}"])
    expect read_file("out/payouts.csv") is none
  })
}

test "a void that misses its load or its receipt holds up the payout" with scenarios {
  with_tool(() => {
    load = "3,1,1000,20,virgin,,"
    in_note = `the note begins with "void", but a note can't void anything`
    expect run_season(three_members, "{even_loads}{load}VOID - rejected\n")
      == held_for(["tickets, line 4: {in_note}"])
    expect run_season(three_members, "{even_loads}3,1,,,,void,Load rejected\n{load}\n")
      == held_for([
        "tickets, line 4: ticket 3 still counts on line 5, as this voids only its own row",
      ])
    expect run_season(three_members, even_loads, "{header_with_note}1,1,advance,400,void\n")
      == held_for(["receipts.csv, line 2: {in_note}"])
    expect read_file("out/payouts.csv") is none
  })
}

test "rows that only look like slips are paid" with scenarios {
  with_tool(() => {
    tickets_text = """
      {full_header}1,1,1000,20,virgin,,
      1,1,1000,20,virgin,void,Void copy
      2,2,,,,void,Entered again as 4
      3,1,500,same,virgin,,17
      3,1,500,same,virgin,void,Entered twice
      4,2,1000,20,virgin,,Replaces void ticket 2
      """
    receipts_text = """
      {header_with_note}1,1,advance,400.00,1234
      2,1,advance,300,Cheque 1235
      3,2,debt,"50,50",2025
      """
    more_terms = "sale,Oil that Eva paid for,100.00\nTotal,Receipts,750.50\n"
    expect run_season("{three_members}{more_terms}", tickets_text, receipts_text)
      == itemized_summary(
        "1,100.00 0.00 0.00 100.00 1,000.00 700.00 50.50 349.50 100.00",
        "3 loads, 3 void tickets",
      )
  })
}

// Loads that say same

test "same passes over another member's ticket" with scenarios {
  with_tool(() => {
    lines = "1,1,1000,20,virgin\n2,2,1500,10,virgin\n3,1,500,same,virgin\n"
    expect run_season(three_members, "{short_header}{lines}", advance_to_ana(700))
      == itemized_summary(
        "1,000.00 0.00 0.00 100.00 900.00 700.00 0.00 300.00 100.00",
        "3 loads, 0 void tickets",
      )
  })
}

test "same may follow same, and the statement names the load that was sampled" with scenarios {
  with_tool(() => {
    lines = """
      1,1,1000,10,virgin
      2,1,500,20,virgin
      3,1,250,SAME,virgin
      4,2,1000,15,virgin
      5,1,1000,Same,virgin
      """
    expect run_season(three_members, "{short_header}{lines}", advance_to_ana(700))
      == itemized_summary(
        "1,000.00 0.00 0.00 100.00 900.00 700.00 0.00 225.00 25.00",
        "5 loads, 0 void tickets",
      )
    expect read_file("out/statements/member-1.txt") is some(text) and text.contains("""

      Ticket 3 wasn't sampled, and has the yield of ticket 2.
      Ticket 5 wasn't sampled, and has the yield of ticket 2.

      THE POT
      """)
  })
}

test "same goes by ticket number, even with several books of tickets" with scenarios {
  with_tool(() => {
    lines =
      "900,11,1000,25,virgin\n502,11,1000,same,virgin\n7,9,1000,20,virgin\n501,11,1000,10,virgin\n"
    tickets_text = "{short_header}{lines}".replace(",", "\t")
    receipts_text = "{receipts_header}1,11,advance,700\n".replace(",", "|")
    expect run_season(renumbered_terms, tickets_text, receipts_text) == itemized_summary(
      "1,000.00 0.00 0.00 100.00 900.00 700.00 0.00 276.92 76.92",
      "4 loads, 0 void tickets",
    )
  })
}

test "a load that says same keeps its grade, and counts toward fees and totals" with scenarios {
  with_tool(() => {
    lines = "1,1,200,16,rejected\n2,2,500,20,virgin\n3,1,1000,same,extra\n4,2,500,same,virgin\n"
    terms_text = "{three_members}grade,Extra,25\n{milling}total,loads,4\ntotal,kg,2200\n"
    expect run_season(terms_text, "{short_header}{lines}", advance_to_ana(500)) == itemized_summary(
      "1,000.00 198.00 0.00 100.00 1,098.00 500.00 0.00 459.00 59.00",
      "4 loads, 0 void tickets",
    )
  })
}

test "a yield that can't be worked out holds up the payout" with scenarios {
  with_tool(() => {
    (lines, problem) = each(
      ("1,1,1000,20,virgin,,\n2,2,500,same,virgin,,\n", "line 3: {no_previous}"),
      (
        "1,1,1000,20,virgin,void,Wrong member\n2,2,1000,20,virgin,,\n3,1,500,same,virgin,,\n",
        "line 4: {no_previous}",
      ),
      (
        "1,1,1000,20,virgin,,\n2,1,1000,85,virgin,,\n3,1,500,same,virgin,,\n",
        "line 3: a yield of 85% is impossible, as the terms allow 8.00% to 30.00%",
      ),
      (
        "1,1,1000,20,virgin,,\n2,2,1000,20,virgin,,\n3,1,1000,25,virgin,void,Sent back\n4,1,1000,same,lampante,,\n",
        `line 5: "lampante" isn't a grade in the terms`,
      ),
      ("1,1,1000,20,virgin,,\n2,1,500,,virgin,,\n", `line 3: "" isn't a yield, such as 18.5`),
    )
    expect run_season(three_members, "{full_header}{lines}") == held_for(["tickets, {problem}"])
    expect read_file("out/payouts.csv") is none
  })
}

test "same doesn't pass over its member's void ticket" with scenarios {
  with_tool(() => {
    lines = """
      1,3,300,same,virgin,void,Turned away
      2,1,1000,20,virgin,,
      3,1,800,30,virgin,void,Wrong member
      4,2,1000,10,virgin,,
      5,1,1000,same,virgin,,
      """
    expect run_season(three_members, "{full_header}{lines}", advance_to_ana(800))
      == held_for(["tickets, line 6: {after_void(3)}"])

    typed_in = lines.replace("1000,same", "1000,20")
    expect run_season(three_members, "{full_header}{typed_in}", advance_to_ana(800))
      == itemized_summary(
        "1,000.00 0.00 0.00 100.00 900.00 800.00 0.00 180.00 80.00",
        "3 loads, 2 void tickets",
      )
  })
}

test "a sample that's void holds up the same after it, until its yield is typed in" with scenarios {
  with_tool(() => {
    tickets_text = """
      {full_header}1,1,1000,10,virgin,,
      3,1,1000,same,virgin,,
      4,2,1000,20,virgin,,
      9,1,1000,25,virgin,,
      2,1,1000,25,virgin,void,Entered again as 9
      """
    expect run_season(three_members, tickets_text) == held_for(["tickets, line 3: {after_void(2)}"])
    expect read_file("out/payouts.csv") is none

    expect run_season(three_members, tickets_text.replace("same", "25")).exit_code == 0
    expect read_file("out/payouts.csv") is some(text)
      and text.contains("\n1,Ana,3,3000.00,600,675.00\r")
  })
}

// Fees and receipts

test "fees need no receipts, and a load that earns nothing leaves its fees owed" with scenarios {
  with_tool(() => {
    lines = """
      1,1,100.10,20,virgin,,
      2,1,100.10,20,virgin,,
      3,2,333.33,20,virgin,,
      3,2,333.33,20,virgin,void,Entered twice
      4,3,200,20,rejected,,
      """
    expect run_season("{three_members}{milling}Fee,Laboratory,0.35\n", "{full_header}{lines}")
      == itemized_summary(
        "1,000.00 68.56 0.00 100.00 968.56 0.00 0.00 918.70 18.70",
        "4 loads, 1 void ticket",
      )
  })
}

test "advances come out of the payouts, and not out of the pot" with scenarios {
  with_tool(() => {
    expect run_season(
      three_members,
      uneven_loads,
      "{receipts_header}1,1,advance,250\n2,2,advance,300.00\n",
    ) == itemized_summary("1,000.00 0.00 0.00 100.00 900.00 550.00 0.00 350.00 0.00")
  })
}

test "receipts with a header alone still bring every total" with scenarios {
  with_tool(() => {
    expect run_season(three_members, uneven_loads, receipts_header)
      == itemized_summary("1,000.00 0.00 0.00 100.00 900.00 0.00 0.00 900.00 0.00")
  })
}

test "a member who owes holds up nobody" with scenarios {
  with_tool(() => {
    receipts_text = """
      receipt,member,kind,amount,note
      4,2,advance,200,December
      1,1,advance,400,December
      2,2,oil,285.00,50 litres
      3,3,debt,25.50,From last season
      """
    expect run_season("{three_members}{milling}", uneven_loads, receipts_text)
      == itemized_summary("1,000.00 135.00 285.00 100.00 1,320.00 600.00 25.50 390.00 115.50")
    expect read_file("out/payouts.csv") is some(written)
      and written.lines()[1..] == [
        "1,Ana,1,1000.00,200,390.00,0.00,880.00,90.00,0.00,400.00,0.00",
        "2,Luis,1,500.00,100,0.00,90.00,440.00,45.00,285.00,200.00,0.00",
        "3,Eva,0,0.00,0,0.00,25.50,0.00,0.00,0.00,0.00,25.50",
      ]
    for (member, opening) in [
      (1, "You are paid 390.00"),
      (2, "You owe 90.00"),
      (3, "You owe 25.50"),
    ] {
      expect read_file("out/statements/member-{member}.txt") is some(text)
        and text.lines()[3] == opening
    }
  })
}

test "oil that's paid for and entered as a sale isn't owed again, and moves no share"
    with scenarios {
  with_tool(() => {
    (oil, sale, figures) = each(
      ("1,3,oil,100", "", "1,000.00 0.00 100.00 100.00 1,000.00 0.00 0.00 1,000.00 100.00"),
      (
        "1,3,oil,40",
        "sale,Eva's oil,60",
        "1,060.00 0.00 40.00 100.00 1,000.00 0.00 0.00 1,000.00 40.00",
      ),
      ("", "sale,Eva's oil,100", "1,100.00 0.00 0.00 100.00 1,000.00 0.00 0.00 1,000.00 0.00"),
    )
    expect run_season("{three_members}{sale}", even_loads, "{receipts_header}{oil}")
      == itemized_summary(figures)
  })
}

test "doubtful receipts hold up the payout, and nothing is written" with scenarios {
  with_tool(() => {
    (lines, problem) = each(
      (
        "7,1,advance,100\n007,2,oil,30\n",
        "receipts.csv, line 3: receipt 7 is a duplicate of the one on line 2",
      ),
      (
        "1,1,advance,100\n2,9,debt,30\n",
        `receipts.csv, line 3: "9" isn't the number of a member in the terms`,
      ),
      ("1,1,debt,999999999000.01\n", "the sales, fees and receipts come to more than a trillion"),
    )
    expect run_season(three_members, uneven_loads, "{receipts_header}{lines}")
      == held_for([problem])
    expect read_file("out/payouts.csv") is none
  })
}

test "receipts aren't vetted until the tickets pass" with scenarios {
  with_tool(() => {
    expect run_season(
      "{three_members}total,loads,3\n",
      uneven_loads,
      "{receipts_header}1,9,loan,0\n",
    ) == held_for(["tickets: the terms expect 3 loads, but the tickets have 2"])
  })
}

// Costs above the sales

test "a problem in the terms names that file" with scenarios {
  with_tool(() => {
    expect run_season("{small_terms}cost,Roof,5000\n", even_loads)
      == held_for(["terms: the costs of 5200.00 are more than the sales of 1200.00"])
  })
}

test "with no fee or receipts, costs above the sales come before the tickets" with scenarios {
  with_tool(() => {
    expect run_season("{three_members}cost,Roof,900.01\n", "{even_loads}2,2,1000,20,virgin,,\n")
      == held_for(["terms: the costs of 1000.01 are more than the sales of 1000.00"])
  })
}

test "with receipts, even a header alone, they come after the points" with scenarios {
  with_tool(() => {
    no_points = "{full_header}1,1,1000,20,rejected,,\n"
    expect run_season("{three_members}cost,Roof,900.01\n", no_points, receipts_header)
      == held_for(["tickets: no ticket earns any points, so there's nobody to pay"])
  })
}

test "fees and oil may cover costs above the sales" with scenarios {
  with_tool(() => {
    expect run_season(
      "{lean_terms}{milling}",
      uneven_loads,
      "Receipt;Member;Kind;Amount\n1;01;OIL;465,03\n",
    ) == itemized_summary("200.00 135.00 465.03 500.00 300.03 0.00 0.00 55.01 355.01")
  })
}

test "oil alone may cover them too" with scenarios {
  with_tool(() => {
    expect run_season(lean_terms, uneven_loads, "{receipts_header}1,3,oil,300\n")
      == itemized_summary("200.00 0.00 300.00 500.00 0.00 0.00 0.00 0.00 300.00")
  })
}

test "a pot below zero holds up the payout, whatever the advances and debts" with scenarios {
  with_tool(() => {
    lines = "1,1,oil,164.99\n2,2,advance,50\n3,2,debt,50\n"
    expect run_season("{lean_terms}{milling}", uneven_loads, "{receipts_header}{lines}")
      == held_for(["the costs of 500.00 are more than the sales, fees and oil of 499.99"])
    expect read_file("out/payouts.csv") is none
  })
}

// The totals that the terms state

test "a lost row is shown by both totals, and nothing is written" with scenarios {
  with_tool(() => {
    expect run_season("{mill_terms}{both_totals}", two_loads) == held_for([
      "tickets: the terms expect 3 loads, but the tickets have 2",
      "tickets: the terms expect 3500.50 kg, but the tickets have 2500.50",
    ])
    expect read_file("out/payouts.csv") is none
  })
}

test "one total can hold up the payout, and other problems come before it" with scenarios {
  with_tool(() => {
    (totals, tickets_text, problem) = each(
      (
        "total,loads,3\n",
        "{three_loads}4,2,1500.5,20,virgin,,\n",
        "tickets: the terms expect 3 loads, but the tickets have 4",
      ),
      (
        "total,kg,3500.50\n",
        three_loads.replace("1500.5", "1500.51"),
        "tickets: the terms expect 3500.50 kg, but the tickets have 3500.51",
      ),
      (
        "{both_totals}",
        "{three_loads}2,2,1500.5,20,virgin,,\n",
        "tickets, line 5: ticket 2 is a duplicate of the one on line 3",
      ),
      (
        "{both_totals}total,Loads,3\n",
        "{three_loads}",
        "terms, line 13: the total of loads is already on line 11",
      ),
    )
    expect run_season("{mill_terms}{totals}", tickets_text) == held_for([problem])
    expect read_file("out/payouts.csv") is none
  })
}

test "totals that agree change nothing that's printed or written" with scenarios {
  with_tool(() => {
    tickets_text = "{three_loads}3,1,1000,20,rejected,void,Entered twice\n"
    expect run_season("{mill_terms}{both_totals}", tickets_text)
      == mill_summary("3 loads, 1 void ticket")
    expect run_season(mill_terms, tickets_text, out: "without")
      == mill_summary("3 loads, 1 void ticket", "without")
    for name in ["payouts.csv", "statements/member-1.txt", "statements/member-2.txt"] {
      expect read_file("out/{name}") is some(text) and read_file("without/{name}") == text
    }
  })
}

test "a season's weight may be above the limit for one load" with scenarios {
  with_tool(() => {
    expect run_season(
      "{mill_terms}TOTAL,KG,1200000\n",
      "{full_header}1,1,600000,20,virgin,,\n2,2,600000,10,virgin,,\n",
    ) == mill_summary("2 loads, 0 void tickets")
  })
}

test "a receipt that's cut short or lost holds up the payout" with scenarios {
  with_tool(() => {
    (receipts_text, found) = each(
      (some("{receipts_header}1,1,advance,40"), "40.00"),
      (some("{receipts_header}"), "0.00"),
      (none, "0.00"),
    )
    expect run_season("{three_members}total,receipts,400.00\n", even_loads, receipts_text)
      == held_for(["the terms expect receipts of 400.00, but they come to {found}"])
    expect read_file("out/payouts.csv") is none
  })
}

test "the receipts' total comes after their own problems, and before the points" with scenarios {
  with_tool(() => {
    no_points = "{short_header}1,1,1000,20,rejected\n"
    total = "total,receipts,400\n"
    expect run_season("{three_members}{total}", no_points, "{receipts_header}1,9,oil,40")
      == held_for([`receipts.csv, line 2: "9" isn't the number of a member in the terms`])
    expect run_season("{three_members}{total}", no_points, "{receipts_header}1,1,oil,1400.05")
      == held_for(["the terms expect receipts of 400.00, but they come to 1400.05"])
  })
}

test "a total of receipts that agrees changes nothing that's printed or written" with scenarios {
  with_tool(() => {
    (receipts_text, total) = each(
      (some("{receipts_header}1,1,advance,400\n2,2,oil,30\n3,3,debt,0.5"), "430.50"),
      (none, "0"),
    )
    stated = run_season("{three_members}total,receipts,{total}\n", even_loads, receipts_text)
    plain = run_season(three_members, even_loads, receipts_text, out: "plain")
    expect stated == CommandResult { stdout: plain.stdout.replace("in plain", "in out") }
    for name in ["payouts.csv", "statements/member-1.txt", "statements/member-3.txt"] {
      expect read_file("out/{name}") is some(text) and read_file("plain/{name}") == text
    }
  })
}

// Reading the files, and saving the payout

test "a file that can't be read exits with 2" with scenarios {
  with_tool(() => {
    write_file("latin", concat(["Jos", [0xe9]]))
    expect run_command("terms gone out") == refusal(2, "gone: no such file or folder")
    expect run_command("latin tickets out")
      == refusal(2, `latin: it isn't UTF-8 text (save it as "CSV UTF-8")`)
    expect run_command("terms tickets out --receipts gone")
      == refusal(2, "gone: no such file or folder")
    expect run_command("terms tickets").exit_code == 2
  })
}

test "every file is read before any is vetted" with scenarios {
  with_tool(() => {
    write_file("terms", "{three_members}member,Carla,2\n")
    expect run_command("terms tickets out --receipts gone")
      == refusal(2, "gone: no such file or folder")
  })
}

test "a second file of receipts is refused, and doesn't hide the first" with scenarios {
  with_tool(() => {
    write_file("advances", "{receipts_header}1,1,advance,100\n")
    write_file("oil", "{receipts_header}2,1,oil,100\n")
    result = run_command("terms tickets out --receipts advances --receipts oil")
    expect result.exit_code == 2 and result.stderr.contains("--receipts was given twice")
    expect read_file("out/payouts.csv") is none
  })
}

test "an earlier payout, or an input, is never replaced" with scenarios {
  with_tool(() => {
    expect run_command("terms tickets out").exit_code == 0
    first = read_file("out/payouts.csv")
    out = each("out", "terms")
    expect run_command("terms other {out}")
      == refusal(3, "couldn't save the payout in {out}: it already exists")
    expect read_file("out/payouts.csv") == first and read_file("terms") == small_terms
  })
}

test "two runs at once can't mix their payouts" with scenarios {
  with_tool(() => check_concurrent("terms tickets out", "terms other out", busy: ["busy"]))
}

test "whatever fails, the payout is saved whole or not at all" with scenarios {
  with_tool(() => check_all_or_nothing("terms tickets out"))
}

// Python's failures

test "a wrong answer from Python, or none, writes nothing" with scenarios {
  with_tool(() => {
    Calculator.work_out_shares.answer_next(:ok([250, 750, 0]))
    expect run_command("terms tickets out")
      == refusal(4, "Python's shares failed the whole-number check, so nothing was written")
    Calculator.work_out_shares.answer_next(:failed(glue.LibraryError { message: "MemoryError" }))
    expect run_command("terms tickets out")
      == refusal(4, "Python failed (MemoryError), so nothing was written")
    Calculator.work_out_shares.answer_next(:timed_out)
    expect run_command("terms tickets out")
      == refusal(4, "Python didn't answer, so nothing was written")
    expect read_file("out/payouts.csv") is none
  })
}

// A call to Python panics if its process is killed.
type DeadPython {}

DeadPython is Calculator {
  fn work_out_shares(self, _pot: Money, _members: [List<Delivery>]) -> Calculator.work_out_shares {
    panic("the library's process ended")
  }
}

test "if Python dies, the treasurer is told that nothing was written"
    with scenarios, Calculator = DeadPython {} {
  sim.allow_panics(1)
  with_tool(() => {
    expect run_command("terms tickets out")
      == refusal(4, "Python didn't answer, so nothing was written")
    expect read_file("out/payouts.csv") is none
  })
}
