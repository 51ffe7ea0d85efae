"""What the large*.py scripts share: writing a list, running the built program and comparing lines."""
import os
import subprocess

HEADER = "fi\tpt\tstatus\tsubject\tconcept\tevidence"


def write_table(name, header, rows):
    with open(name, "w", encoding="utf-8") as file:
        file.write(f"{header}\n")
        file.writelines(f"{row}\n" for row in rows)


def run(*arguments):
    """Runs from Finnish to Portuguese, expects exit code 0, and returns both streams' text."""
    command = [os.environ["PROGRAM"], "--from", "fi", "--to", "pt", *arguments]
    result = subprocess.run(command, capture_output=True, encoding="utf-8", timeout=300)
    assert result.returncode == 0, result.stderr[-1000:]
    return result.stdout, result.stderr


def expect_lines(text, expected):
    """Compares a line at a time, so that a failure shows only the first that differs."""
    for got, wanted in zip(text.splitlines(), expected, strict=True):
        assert got == wanted, (got, wanted)
