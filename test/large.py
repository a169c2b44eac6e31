#!/usr/bin/env python3
# Runs a desk far larger than a real one through the built program, twice, and checks the totals.
# Then it gives every shipment a tolerance and a loaded weight, and does so again. Last, it starts
# afresh with each fixing naming a shipment.
import csv
import os
import re
import subprocess
import time
from decimal import ROUND_HALF_UP, Decimal
from pathlib import Path

SHEETS, SHIPMENTS, FIXINGS, BUYERS = 1000, 5, 10_000, 50

desk = Path("desk")
desk.mkdir()
for n in range(SHEETS):
    text = f"Contract: S-{n}\nBuyer: Buyer {n % BUYERS}\n"
    for s in range(SHIPMENTS):
        text += (
            f"\nShipment: {s}\nQuantity: 1,000 MT\nMarket month: Mar 2027\nPremium: 85 c/bu\n"
            f"Fix by: 2027-02-{1 + (n + s) % 28:02}\nPrice: [to be fixed]\n"
        )
    (desk / f"{n}.txt").write_text(text + "\n" + "A negotiated clause.\n" * 200)

unfixed = {path: path.read_text() for path in desk.iterdir()}

lots = [1 + n % 7 for n in range(FIXINGS)]
Path("factors.csv").write_text("unit,bushels\nMT,36.7437\nlot,5000\nlots,5000\n")
Path("today.csv").write_text(
    "id,date,buyer,month,quantity,price\n"
    + "".join(
        f"F-{n},2027-01-07,Buyer {n % BUYERS},2027-03,{count} lot,{1000 + n % 90}.25 c/bu\n"
        for n, count in enumerate(lots)
    )
)


def run(*options):
    start = time.monotonic()
    command = [os.environ["PROGRAM"], "desk", "today.csv", "--factors", "factors.csv"]
    done = subprocess.run(command + list(options), capture_output=True, text=True)
    print(f"{time.monotonic() - start:.1f} s")
    assert done.returncode == 1, done.stderr  # There are more tonnes than the sheets can take.
    return done.stdout, {path.name: path.read_text() for path in desk.iterdir()}


def total(pattern, text):
    return sum(Decimal(number.replace(",", "")) for number in re.findall(pattern, text))


report, files = run()
sheets = "".join(text for name, text in files.items() if name.endswith(".txt"))
assigned = total(r"Fixed: .*; ([\d,.]+) MT;", sheets)
given = sum(
    (count * 5000 / Decimal("36.7437")).quantize(Decimal("0.001"), ROUND_HALF_UP) for count in lots
)
assert assigned == SHEETS * SHIPMENTS * 1000
assert assigned + total(r"([\d,.]+) MT  UNASSIGNED", report) == given
assert "[to be fixed]" not in sheets and sheets.count("A negotiated clause.\n") == SHEETS * 200

rows = csv.DictReader(files["register.csv"].splitlines())
assert assigned == sum(Decimal(row["part"][:-3]) for row in rows if row["status"] == "entered")
assert run()[1] == files

for path in desk.glob("*.txt"):
    text = re.sub(r"Price: .*", "Price: [to be fixed]", path.read_text())
    path.write_text(text.replace("Quantity: 1,000 MT", "Quantity: 1,000 MT, 10% more or less"))

# None is over by more than half a lot, so each is completed without another fixing.
weights = [900 + n % 169 for n in range(SHEETS * SHIPMENTS)]
Path("loaded.csv").write_text(
    "contract,shipment,weight\n"
    + "".join(f"S-{n // SHIPMENTS},{n % SHIPMENTS},{mt} MT\n" for n, mt in enumerate(weights))
)

report, files = run("--loaded", "loaded.csv")
sheets = "".join(text for name, text in files.items() if name.endswith(".txt"))
released = sum(max(1000 - weight, 0) for weight in weights)
assert total(r"Released fixing: .*; ([\d,.]+) MT", sheets) == released
assert total(r"([\d,.]+) MT  RELEASED", report) == released
assert assigned - released + total(r"Odd balance: ([\d,.]+) MT", sheets) == sum(weights)
assert assigned - released + total(r"([\d,.]+) MT  UNASSIGNED", report) == given
assert "[to be fixed]" not in sheets
assert run("--loaded", "loaded.csv")[1] == files

(desk / "register.csv").unlink()
for path, text in unfixed.items():
    path.write_text(text)

# Every fixing is late, and each shipment is named twice.
targets = {f"F-{n}": (f"S-{n % SHEETS}", f"{n // SHEETS % SHIPMENTS}") for n in range(FIXINGS)}
header, *lines = Path("today.csv").read_text().replace("2027-01-07", "2027-03-01").splitlines()
Path("today.csv").write_text(
    f"{header},for contract,for shipment\n"
    + "".join(f"{line},{','.join(target)}\n" for line, target in zip(lines, targets.values()))
)

report, files = run()
rows = csv.DictReader(files["register.csv"].splitlines())
entered = [row for row in rows if row["status"] == "entered"]
assert [(row["id"], (row["contract"], row["shipment"])) for row in entered] == list(targets.items())
assigned = total(r"Fixed: .*; ([\d,.]+) MT;", "".join(files.values()))
unassigned = total(r"([\d,.]+) MT  UNASSIGNED: the named shipment has nothing more open", report)
assert assigned + unassigned == given
assert run()[1] == files
