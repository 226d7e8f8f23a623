#!/usr/bin/env python3
"""Runs $PROGRAM on a large made-up year, and compares its results with what the payers meant."""
import collections
import csv
import os
import random
import subprocess
import sys

CUSTOMERS = int(sys.argv[1]) if len(sys.argv) > 1 else 2000
rng = random.Random(1)


def euros(cents):
    return f"{cents // 100},{cents % 100:02}"


def name(customer):
    return "Botiga " + "".join(chr(97 + int(digit)) for digit in f"{customer:06}")


def full(serial):
    return f"F2026-{serial:07}"


def stated(serials):
    first, *rest = serials
    return rng.choice([
        " ".join(map(full, serials)),
        "FRAS " + ", ".join(map(str, serials)),
        "/".join([full(first)] + [f"{serial % 100:02}" for serial in rest]),
        f"{full(first)} A {serials[-1]}",
    ])


# Each customer has ten invoices. The amounts double, so no two combinations of them tie.
invoices, payments = {}, []
for customer in range(CUSTOMERS):
    serials = [1000 + 10 * customer + n for n in range(10)]
    base = rng.randrange(100, 5000)
    invoices.update({serial: (customer, base << n) for n, serial in enumerate(serials)})
    owed = lambda some: {full(serial): invoices[serial][1] for serial in some}
    payments.append((customer, stated(serials[:3]), owed(serials[:3])))
    payments.append((customer, f"A COMPTE {full(serials[3])}", {full(serials[3]): base * 8 - 1}))
    payments.append((customer, "GRACIES", owed(rng.sample(serials[4:], rng.randint(1, 4)))))

# The slowest search is one through many invoices that finds nothing: even amounts, an odd payment.
big_serials = range(1000 + 10 * CUSTOMERS, 2000 + 10 * CUSTOMERS)
invoices.update({serial: (CUSTOMERS, 2 * rng.randrange(100, 50_000)) for serial in big_serials})
payments.append((CUSTOMERS, "GRACIES", {"": 200_001}))

# Members owe a year of equal fees, and name up to four of the months.
MONTHS = "GENER FEBRER MARC ABRIL MAIG JUNY JULIOL AGOST SETEMBRE OCTUBRE NOVEMBRE DESEMBRE".split()
issued_in = {}


def bill(customer, month, cents):
    serial = 1000 + len(invoices)
    invoices[serial], issued_in[serial] = (customer, cents), month
    return full(serial)


for member in range(CUSTOMERS + 2, CUSTOMERS + 2 + CUSTOMERS // 10):
    fees = [(month, bill(member, 1 + at, 4500)) for at, month in enumerate(MONTHS)]
    named = rng.sample(fees, rng.randint(1, 4))
    message = " I ".join(month + rng.choice(["", " 2026", " DE 2026"]) for month, _ in named)
    payments.append((member, f"QUOTA {message}", {number: 4500 for _, number in named}))

# The slowest search by month is one through four long months that doesn't settle the tie.
for at in range(1000):
    bill(CUSTOMERS + 1, 1 + at % 4, 2 * rng.randrange(100, 50_000))
for _ in range(2):
    bill(CUSTOMERS + 1, 5, 400_001)
payments.append((CUSTOMERS + 1, " ".join(MONTHS[:4]), {"": 400_001}))
rng.shuffle(payments)

with open("open.csv", "w") as out:
    out.write("number;customer;date;amount\n")
    for serial, (customer, cents) in invoices.items():
        date = f"01/{issued_in.get(serial, 12):02}/2026"
        out.write(f"{full(serial)};{name(customer)} SL;{date};{euros(cents)}\n")

lines, meant = [":20:YEAR", ":60F:C270101EUR0,"], {}
for customer, message, shares in payments:
    lines.append(f":61:270105C{euros(sum(shares.values()))}NTRFNONREF")
    meant[f"bank.sta:{len(lines)}"] = shares
    code = rng.choice(["", f" 7C3F{rng.getrandbits(112):028x}", f" CIF F{rng.randrange(10**8):08}"])
    text, width = f":86:TRANSF DE {name(customer).upper()} {message}{code}", rng.randint(5, 65)
    lines += [text[at:at + width] for at in range(0, len(text), width)]
lines.append(f":62F:C270105EUR{euros(sum(sum(shares.values()) for shares in meant.values()))}")
with open("bank.sta", "w") as out:
    out.write("\r\n".join(lines))


def run(out, *options):
    command = [os.environ["PROGRAM"], "bank.sta", "--invoices", "open.csv", "--out", out, *options]
    return subprocess.run(command, capture_output=True, text=True)


def rows_of(path):
    with open(path, encoding="utf-8-sig") as sheet:
        return [(row, int(row["amount"].replace(",", ""))) for row in csv.DictReader(sheet, delimiter=";")]


def check(out, *options):
    result = run(out, *options)
    assert result.returncode == 0, result.stderr

    allocated = collections.defaultdict(dict)
    for row, cents in rows_of(f"{out}/allocations.csv"):
        assert row["document"] not in allocated[row["source"]], row
        allocated[row["source"]][row["document"]] = cents

    wrong = [(source, shares, allocated[source]) for source, shares in meant.items() if allocated[source] != shares]
    assert not wrong, f"{len(wrong)} payments differ, such as {wrong[:3]}"
    assert len(allocated) == len(meant)

    paid = collections.Counter()
    for shares in meant.values():
        paid.update(shares)
    left = [(full(serial), cents - paid[full(serial)]) for serial, (_, cents) in invoices.items()]
    carried = [(row["number"], cents) for row, cents in rows_of(f"{out}/remaining.csv")]
    assert carried == [(number, cents) for number, cents in left if cents != 0]
    return result.stdout


summary = check("out")
assert check("decided", "--decisions", "out/allocations.csv") == f"{summary[:-1]} Decided: {len(meant)}.\n"

# These rows come to more cents than 64 bits can hold.
numbers = range(1, 100_001)
with open("open.csv", "w") as out:
    out.write("number,customer,date,amount\n")
    out.writelines(f"{number},Sol,2026-12-01,1\n" for number in numbers)
with open("bank.sta", "w") as out:
    out.write(":20:A\n:61:270105C1,NTRF\n")
with open("decisions.csv", "w") as out:
    out.write("date,source,payment,document,amount\n")
    out.writelines(f"2027-01-05,bank.sta:2,1,{number},999999999999.99\n" for number in numbers)
refused = run("refused", "--decisions", "decisions.csv")
assert refused.returncode == 1 and "decisions.csv:2:" in refused.stderr, refused
assert not os.path.exists("refused")
