#!/usr/bin/env python3
"""Runs the built program, $PROGRAM, on a large season, and checks it with exact fractions.

To try another size, pass the numbers of members and tickets. There's a receipt for every
other ticket.
"""
import csv
import os
import random
import subprocess
import sys
from fractions import Fraction
from pathlib import Path

member_count, ticket_count = map(int, sys.argv[1:] or (2_000, 100_000))
rng = random.Random(1)
members = range(1, member_count + 1)
premiums = {"extra": "12.75", "virgin": "0", "lampante": "-20"}
sales, costs = "999999999999.99", "1234567.89"


def figure(low, high):
    return f"{rng.randrange(low, high)}.{rng.randrange(100):02}"


def in_cents(text):
    return int(Fraction(text) * 100)


def write(name, rows, separator=","):
    with open(name, "w", newline="") as file:
        csv.writer(file, delimiter=separator).writerows(rows)


def run(tickets, out, *options):
    header = ("ticket", "member", "kg", "yield", "grade", "status", "note")
    write("tickets.csv", [header[: len(tickets[0])], *tickets])
    command = [os.environ["PROGRAM"], "terms.csv", "tickets.csv", out, *options]
    return subprocess.run(command, stderr=subprocess.PIPE, text=True)


def pay(tickets, out, *options):
    """Returns the text of every file in the payout, by name."""
    result = run(tickets, out, *options)
    assert result.returncode == 0, result
    files = (path for path in Path(out).rglob("*") if path.is_file())
    return {path.name: path.read_text(encoding="utf-8-sig") for path in files}


def expected_cents(tickets, pot):
    """Returns each member's cents, the queue for the spare ones, and how many of those there are."""
    points = dict.fromkeys(members, Fraction(0))
    for _, member, weight, oil_yield, grade in tickets:
        points[member] += Fraction(weight) * Fraction(oil_yield) * (100 + Fraction(premiums[grade]))

    total = sum(points.values())
    exact = {member: pot * own / total for member, own in points.items()}
    cents = {member: int(share) for member, share in exact.items()}
    with_remainder = (member for member in members if cents[member] != exact[member])
    queue = sorted(with_remainder, key=lambda member: (cents[member] - exact[member], member))
    spare = pot - sum(cents.values())
    for member in queue[:spare]:
        cents[member] += 1
    return cents, queue, spare


terms = [
    ("kind", "name", "value"),
    ("season", "Large", ""),
    ("sale", "Oil", sales),
    ("cost", "Mill", costs),
    ("yield", "lowest", 8),
    ("yield", "highest", 30),
    *(("grade", name, premium) for name, premium in premiums.items()),
    *(("member", f"Grower {member}", member) for member in members),
]
write("terms.csv", terms)

tickets = [
    (ticket, rng.choice(members), figure(1, 4000), figure(8, 30), rng.choice(list(premiums)))
    for ticket in range(ticket_count)
]

files = pay(tickets, "first")
sheet = {int(row["member"]): row["payout"] for row in csv.DictReader(files["payouts.csv"].splitlines())}
cents, queue, spare = expected_cents(tickets, in_cents(sales) - in_cents(costs))
assert {member: Fraction(paid) * 100 for member, paid in sheet.items()} == cents

statements = {member: files[f"member-{member}.txt"].replace(",", "") for member in members}
for member, paid in sheet.items():
    assert f"\nYou are paid {paid}\n" in statements[member], member
for ticket, member, *_ in tickets:
    assert f"\n{ticket} " in statements[member], ticket
for place, member in enumerate(queue, 1):
    outcome = "get" if place <= spare else "don't get"
    assert f"left {spare} cent" in statements[member], member
    assert f"place {place} of {member_count} so you {outcome} one" in statements[member], member

rng.shuffle(tickets)
assert pay(tickets, "shuffled") == files

# Half of the loads say same, wherever their rows are, and earn what they would with it typed in.
marked, typed, samples, notes = [], [], {}, {member: [] for member in members}
for ticket, member, weight, oil_yield, grade in sorted(tickets):
    if member in samples and rng.random() < 0.5:
        oil_yield = "same"
        notes[member].append(f"Ticket {ticket} wasn't sampled, and has the yield of ticket {samples[member][0]}.\n")
    else:
        samples[member] = (ticket, oil_yield)
    marked.append((ticket, member, weight, oil_yield, grade))
    typed.append((ticket, member, weight, samples[member][1], grade))

rng.shuffle(marked)
expected = pay(typed, "typed")
for member, lines in notes.items():
    if lines:
        name = f"member-{member}.txt"
        expected[name] = expected[name].replace("THE POT\n", f"{''.join(lines)}\nTHE POT\n")
assert pay(marked, "marked") == expected

# Voiding every third ticket holds up each same that follows one of its member's.
no_previous = 'the yield is "same", but this member has no previous load, by ticket number'
latest, with_loads, doubts = {}, set(), {}
for ticket, member, _, oil_yield, _ in sorted(marked):
    if ticket % 3 != 0:
        if oil_yield == "same" and latest[member] % 3 == 0:
            doubts[ticket] = f"void ticket {latest[member]}" if member in with_loads else no_previous
        with_loads.add(member)
    latest[member] = ticket

held = run([row + (("void", "Rejected") if row[0] % 3 == 0 else ("", "")) for row in marked], "held")
assert held.returncode == 1 and not Path("held").exists(), held
assert [problem.split(" is between ")[0] for problem in held.stderr.splitlines()[:-1]] == [
    f"tickets.csv, line {line}: {doubts[ticket]}"
    for line, (ticket, *_) in enumerate(marked, 2)
    if ticket in doubts
]

# Totals that agree change nothing, and they show a single lost row.
hundredths = sum(int(weight.replace(".", "")) for _, _, weight, *_ in tickets)
kilos = f"{hundredths // 100}.{hundredths % 100:02}"
terms += [("total", "loads", ticket_count), ("total", "kg", kilos)]
write("terms.csv", terms)
assert pay(tickets, "with-totals") == files

held = run(tickets[1:], "held")
assert held.returncode == 1 and not Path("held").exists(), held
assert f"expect {ticket_count} loads, but the tickets have {ticket_count - 1}\n" in held.stderr
assert f"expect {kilos} kg" in held.stderr

# Terms with semicolons change the sheet's form, and nothing else.
write("terms.csv", terms, ";")
others = pay(tickets, "semicolons")
assert list(csv.reader(others.pop("payouts.csv").splitlines(), delimiter=";")) == [
    [cell.replace(".", ",") for cell in row] for row in csv.reader(files.pop("payouts.csv").splitlines())
]
assert others == files

# Fees and receipts, with sales that bring them to exactly a trillion.
rates = {"Milling": "9.00", "Laboratory": "0.35"}
weights = dict.fromkeys(members, 0)
for _, member, weight, *_ in tickets:
    weights[member] += Fraction(weight)

columns = {"oil": "oil", "advance": "advances", "debt": "debts"}
bills = {member: dict.fromkeys(columns.values(), 0) for member in members}
for member, bill in bills.items():
    bill["fees"] = sum(int(weights[member] / 100 * in_cents(rate)) for rate in rates.values())

receipts = []
for number in range(ticket_count // 2):
    member, kind = rng.choice(members), rng.choice(list(columns))
    amount = figure(1, 2 * 10**12 // ticket_count)
    receipts.append((number, member, kind, amount))
    bills[member][columns[kind]] += in_cents(amount)

sold = 10**14 - sum(sum(bill.values()) for bill in bills.values())
terms[terms.index(("sale", "Oil", sales))] = ("sale", "Oil", f"{sold // 100}.{sold % 100:02}")
received = sum(in_cents(amount) for *_, amount in receipts)
terms.append(("total", "receipts", f"{received // 100}.{received % 100:02}"))
write("terms.csv", terms + [("fee", name, rate) for name, rate in rates.items()])
rng.shuffle(receipts)
write("receipts.csv", [("receipt", "member", "kind", "amount"), *receipts])
files = pay(tickets, "itemized", "--receipts", "receipts.csv")

pot = sold + sum(bill["fees"] + bill["oil"] for bill in bills.values()) - in_cents(costs)
shares, *_ = expected_cents(tickets, pot)
rows = {int(row["member"]): row for row in csv.DictReader(files["payouts.csv"].splitlines())}
statements = {member: files[f"member-{member}.txt"].replace(",", "") for member in members}
for member, bill in bills.items():
    left, row = shares[member] - sum(bill.values()), rows[member]
    expected = {"payout": max(left, 0), "owes": max(-left, 0), "share": shares[member], **bill}
    assert {column: in_cents(row[column]) for column in expected} == expected, member
    opening = f"You owe {row['owes']}" if left < 0 else f"You are paid {row['payout']}"
    assert statements[member].splitlines()[3] == opening, member
for number, member, kind, _ in receipts:
    assert f"\nReceipt {number}: {kind} " in statements[member], number
