#!/usr/bin/env python3
"""Runs the built program on four lists of 50,000 lines, and checks every row that it writes.

Each English word has two meanings, which only the route through French can tell apart.
"""
from harness import HEADER, expect_lines, run, write_table

COUNT = 50_000

CELLS = {
    "fi": lambda n: f"termi{n} (abbr. t{n})",
    "en": lambda n: f"word{n // 2}",
    "fr": lambda n: f"mot{n}; terme{n} [subject{n % 7}]",
    "pt": lambda n: f"termo{n} (m)",
}
LISTS = ["fi-en", "en-pt", "fi-fr", "fr-pt"]

for name in LISTS:
    left, right = name.split("-")
    rows = (f"{CELLS[left](n)}\t{CELLS[right](n)}" for n in range(COUNT))
    write_table(name, f"{left}\t{right}", rows)

_, messages = run("--out", "glossary", *LISTS)
assert f"{COUNT:,} confirmed, 0 tentative; {COUNT:,} left out" in messages, messages

expected = [HEADER]
for concept, n in enumerate(sorted(range(COUNT), key=str), start=1):
    line = n + 2
    expected.append(
        f"termi{n} (t{n})\ttermo{n} (m)\tconfirmed\tsubject{n % 7}\t{concept}\t"
        f"fi-en:{line} + en-pt:{line} via en: word{n // 2} | "
        f"fi-fr:{line} + fr-pt:{line} via fr: mot{n} / terme{n}"
    )

with open("glossary", encoding="utf-8") as file:
    expect_lines(file.read(), expected)
