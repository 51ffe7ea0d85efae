#!/usr/bin/env python3
"""Runs the built program with --meeting on a glossary of 200,000 rows, and checks every row.

Each term has a direct row in law, and an inferred one in each of the meeting's three groups.
"""
from harness import HEADER, expect_lines, run, write_table

COUNT = 50_000

write_table("fi-pt", "fi\tpt", (f"termi{n}\td{n} [law]" for n in range(COUNT)))
write_table("fi-en", "fi\ten", (f"termi{n}\tword{n}" for n in range(COUNT)))
write_table("en-pt", "en\tpt", (
    f"word{n}\t{cell}"
    for n in range(COUNT)
    for cell in [f"a{n} [trade]", f"b{n}", f"c{n} [fish{n % 7}]"]
))

meeting = ", ".join(f"fish{n}" for n in range(8))
glossary, messages = run("--meeting", meeting, "fi-pt", "fi-en", "en-pt")
assert messages == (
    'glossary-bridge: --meeting: no row has the subject "fish7"\n'
    f"glossary-bridge: {4 * COUNT:,} pairs: {COUNT:,} direct, 0 confirmed, {3 * COUNT:,} tentative\n"
), messages

expected = [HEADER]
for n in sorted(range(COUNT), key=str):
    expected.append(f"termi{n}\td{n}\tdirect\tlaw\t{len(expected)}\tfi-pt:{n + 2}")
    for letter, subject, line in [("c", f"fish{n % 7}", 4), ("b", "", 3), ("a", "trade", 2)]:
        cited = f"fi-en:{n + 2} + en-pt:{3 * n + line} via en: word{n}"
        expected.append(f"termi{n}\t{letter}{n}\ttentative\t{subject}\t{len(expected)}\t{cited}")

expect_lines(glossary, expected)
