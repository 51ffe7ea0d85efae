#!/usr/bin/env python3
"""Runs the built program on a list of 200,000 rows whose notes have quotes, and checks every row.

In the first half no quote is closed, and the search for its end mustn't take long. In the second,
each note holds tabs and a line break.
"""
import os
import subprocess

HALF = 100_000

with open("list", "w", encoding="utf-8") as file:
    file.write("fi\tpt\tnote\tsubject\n")
    file.writelines(f'a{n:06}\tp{n}\t"ask Aino\tlaw\n' for n in range(HALF))
    file.writelines(f'b{n:06}\tp{n}\t"1.\taa\n2.\tbb"\ttax\n' for n in range(HALF))

command = [os.environ["PROGRAM"], "--from", "fi", "--to", "pt", "list"]
result = subprocess.run(command, capture_output=True, text=True, timeout=300)
assert result.returncode == 0, result.stderr[-1000:]

note_lines = range(HALF + 2, 3 * HALF + 2, 2)
expected = [f"a{n:06}\tp{n}\tdirect\tlaw\t{n + 1}\tlist:{n + 2}" for n in range(HALF)] + [
    f"b{n:06}\tp{n}\tdirect\ttax\t{HALF + n + 1}\tlist:{line}" for n, line in enumerate(note_lines)
]
for got, wanted in zip(result.stdout.splitlines()[1:], expected, strict=True):
    assert got == wanted, (got, wanted)

for got, line in zip(result.stderr.splitlines()[:-1], note_lines, strict=True):
    assert f"list:{line}: " in got and f" line {line + 1}." in got, (got, line)
