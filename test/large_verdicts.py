#!/usr/bin/env python3
"""Saves a glossary of 150,000 rows, gives each row a verdict, and checks every row of the next run.

Each English word has two meanings, so half of the rows are right and the other half cross them.
"""
from harness import HEADER, expect_lines, run, write_table

COUNT = 75_000

write_table("fi-en", "fi\ten\tsubject", (
    f"termi{n} (abbr. t{n})\tword{n // 2}\tsubject{n // 2 % 7}" for n in range(COUNT)
))
write_table("en-pt", "en\tpt", (f"word{n // 2}\ttermo{n} (m)" for n in range(COUNT)))

unchecked, _ = run("fi-en", "en-pt")
header, *rows = unchecked.splitlines()
assert header == HEADER and len(rows) == 2 * COUNT, (header, len(rows))

verdicts, expected = [], [HEADER]
for line, row in enumerate(rows, start=2):
    source, target, _, subject, _, evidence = row.split("\t")
    is_right = source.split()[0].removeprefix("termi") == target.split()[0].removeprefix("termo")
    verdicts.append(f"{row}\t{'yes' if is_right else 'no'}")
    if is_right:
        cited = f"{evidence} | checked verdicts:{line}"
        expected.append(f"{source}\t{target}\tchecked\t{subject}\t{len(expected)}\t{cited}")

write_table("verdicts", f"{HEADER}\tverdict", verdicts)
glossary, messages = run("--verdicts", "verdicts", "fi-en", "en-pt")
assert messages == (
    f"glossary-bridge: {COUNT:,} pairs: 0 direct, {COUNT:,} checked, 0 confirmed, 0 tentative;"
    f" {COUNT:,} left out (see --left-out)\n"
), messages

expect_lines(glossary, expected)
