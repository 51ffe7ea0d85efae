#!/usr/bin/env python3
"""Saves a glossary of 150,000 rows, gives each row a verdict, and checks every row of the next run.

Each English word has two meanings, so half of the rows are right and the other half cross them.
"""
import os
import subprocess

COUNT = 75_000

with open("fi-en", "w", encoding="utf-8") as file:
    file.write("fi\ten\tsubject\n")
    file.writelines(f"termi{n} (abbr. t{n})\tword{n // 2}\tsubject{n // 2 % 7}\n" for n in range(COUNT))

with open("en-pt", "w", encoding="utf-8") as file:
    file.write("en\tpt\n")
    file.writelines(f"word{n // 2}\ttermo{n} (m)\n" for n in range(COUNT))


def run(*options):
    command = [os.environ["PROGRAM"], "--from", "fi", "--to", "pt", *options, "fi-en", "en-pt"]
    result = subprocess.run(command, capture_output=True, encoding="utf-8", timeout=300)
    assert result.returncode == 0, result.stderr
    return result.stdout.splitlines(), result.stderr


(header, *rows), _ = run()
assert len(rows) == 2 * COUNT, len(rows)

expected = [header]
with open("verdicts", "w", encoding="utf-8") as file:
    file.write(f"{header}\tverdict\n")
    for line, row in enumerate(rows, start=2):
        source, target, _, subject, _, evidence = row.split("\t")
        is_right = source.split()[0].removeprefix("termi") == target.split()[0].removeprefix("termo")
        file.write(f"{row}\t{'yes' if is_right else 'no'}\n")
        if is_right:
            cited = f"{evidence} | checked verdicts:{line}"
            expected.append(f"{source}\t{target}\tchecked\t{subject}\t{len(expected)}\t{cited}")

lines, messages = run("--verdicts", "verdicts")
assert messages == (
    f"glossary-bridge: {COUNT:,} pairs: 0 direct, {COUNT:,} checked, 0 confirmed, 0 tentative;"
    f" {COUNT:,} left out (see --left-out)\n"
), messages

for got, wanted in zip(lines, expected, strict=True):
    assert got == wanted, (got, wanted)
