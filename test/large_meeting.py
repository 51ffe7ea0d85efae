#!/usr/bin/env python3
"""Runs the built program with --meeting on a glossary of 200,000 rows, and checks every row.

Each term has a direct row in law, and an inferred one in each of the meeting's three groups.
"""
import os
import subprocess

COUNT = 50_000

with open("fi-pt", "w", encoding="utf-8") as file:
    file.write("fi\tpt\n")
    file.writelines(f"termi{n}\td{n} [law]\n" for n in range(COUNT))

with open("fi-en", "w", encoding="utf-8") as file:
    file.write("fi\ten\n")
    file.writelines(f"termi{n}\tword{n}\n" for n in range(COUNT))

with open("en-pt", "w", encoding="utf-8") as file:
    file.write("en\tpt\n")
    for n in range(COUNT):
        file.write(f"word{n}\ta{n} [trade]\nword{n}\tb{n}\nword{n}\tc{n} [fish{n % 7}]\n")

meeting = ", ".join(f"fish{n}" for n in range(8))
command = [os.environ["PROGRAM"], "--from", "fi", "--to", "pt", "--meeting", meeting]
result = subprocess.run(
    [*command, "fi-pt", "fi-en", "en-pt"], capture_output=True, encoding="utf-8", timeout=300
)
assert result.returncode == 0, result.stderr
assert result.stderr == (
    'glossary-bridge: --meeting: no row has the subject "fish7"\n'
    f"glossary-bridge: {4 * COUNT:,} pairs: {COUNT:,} direct, 0 confirmed, {3 * COUNT:,} tentative\n"
), result.stderr

expected = ["fi\tpt\tstatus\tsubject\tconcept\tevidence"]
for n in sorted(range(COUNT), key=str):
    expected.append(f"termi{n}\td{n}\tdirect\tlaw\t{len(expected)}\tfi-pt:{n + 2}")
    for letter, subject, line in [("c", f"fish{n % 7}", 4), ("b", "", 3), ("a", "trade", 2)]:
        cited = f"fi-en:{n + 2} + en-pt:{3 * n + line} via en: word{n}"
        expected.append(f"termi{n}\t{letter}{n}\ttentative\t{subject}\t{len(expected)}\t{cited}")

for got, wanted in zip(result.stdout.splitlines(), expected, strict=True):
    assert got == wanted, (got, wanted)
