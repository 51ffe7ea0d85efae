#!/usr/bin/env python3
"""Runs the built program on a list of 200,000 rows whose notes have quotes, and checks every row.

In the first half no quote is closed, and the search for its end mustn't take long. In the second,
each note holds tabs and a line break.
"""
from harness import HEADER, expect_lines, run, write_table

HALF = 100_000

unclosed = [f'a{n:06}\tp{n}\t"ask Aino\tlaw' for n in range(HALF)]
quoted = [f'b{n:06}\tp{n}\t"1.\taa\n2.\tbb"\ttax' for n in range(HALF)]
write_table("list", "fi\tpt\tnote\tsubject", unclosed + quoted)

glossary, messages = run("list")

note_lines = range(HALF + 2, 3 * HALF + 2, 2)
expected = [f"a{n:06}\tp{n}\tdirect\tlaw\t{n + 1}\tlist:{n + 2}" for n in range(HALF)] + [
    f"b{n:06}\tp{n}\tdirect\ttax\t{HALF + n + 1}\tlist:{line}" for n, line in enumerate(note_lines)
]
expect_lines(glossary, [HEADER, *expected])

for got, line in zip(messages.splitlines()[:-1], note_lines, strict=True):
    assert f"list:{line}: " in got and f" line {line + 1}." in got, (got, line)
