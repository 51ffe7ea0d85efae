#!/usr/bin/env python3
"""Runs the built program on four lists of 50,000 lines, and checks every row that it writes.

Each English word has two meanings, which only the route through French can tell apart.
"""
import os
import subprocess

COUNT = 50_000

CELLS = {
    "fi": lambda n: f"termi{n} (abbr. t{n})",
    "en": lambda n: f"word{n // 2}",
    "fr": lambda n: f"mot{n}; terme{n} [subject{n % 7}]",
    "pt": lambda n: f"termo{n} (m)",
}
LISTS = ["fi-en", "en-pt", "fi-fr", "fr-pt"]

for name in LISTS:
    left, right = name.split("-")
    with open(name, "w", encoding="utf-8") as file:
        file.write(f"{left}\t{right}\n")
        file.writelines(f"{CELLS[left](n)}\t{CELLS[right](n)}\n" for n in range(COUNT))

command = [os.environ["PROGRAM"], "--from", "fi", "--to", "pt", "--out", "glossary", *LISTS]
result = subprocess.run(command, capture_output=True, text=True, timeout=300)
assert result.returncode == 0, result.stderr
assert f"{COUNT:,} confirmed, 0 tentative; {COUNT:,} left out" in result.stderr, result.stderr

expected = ["fi\tpt\tstatus\tsubject\tconcept\tevidence"]
for concept, n in enumerate(sorted(range(COUNT), key=str), start=1):
    line = n + 2
    expected.append(
        f"termi{n} (t{n})\ttermo{n} (m)\tconfirmed\tsubject{n % 7}\t{concept}\t"
        f"fi-en:{line} + en-pt:{line} via en: word{n // 2} | "
        f"fi-fr:{line} + fr-pt:{line} via fr: mot{n} / terme{n}"
    )

with open("glossary", encoding="utf-8") as file:
    for got, wanted in zip(file.read().splitlines(), expected, strict=True):
        assert got == wanted, (got, wanted)
