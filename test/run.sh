#!/bin/sh
# Tests the output and exit codes of the built program, $PROGRAM. It runs in an empty folder.
set -eu

# Runs a command, saves what it prints in the files out and err, and checks its exit code.
expect_exit() {
  expected_code=$1
  shift
  code=0
  "$@" > out 2> err || code=$?
  if [ "$code" != "$expected_code" ]; then
    echo "$*: expected exit code $expected_code, but got $code: $(cat err)"
    exit 1
  fi
}

expect_text() {
  grep -qF -- "$2" "$1" || { echo "expected '$2' in $1, but got: $(cat "$1")"; exit 1; }
}

printf 'fi\ten\nvero\ttax\n' > a
printf 'en\tpt\ntax\timposto\n' > b
expect_exit 0 "$PROGRAM" --from fi --to pt a b
expect_text out 'a:2 + b:2 via en: tax'

# The second time, the shell puts the glossary among the lists.
cp a a.tsv
cp b b.tsv
printf 'finance\trahoitus\n' > subjects.tsv
expect_exit 0 "$PROGRAM" --from fi --to pt --subjects subjects.tsv --out glossary.tsv ./*.tsv
cp glossary.tsv first
expect_exit 0 "$PROGRAM" --from fi --to pt --subjects subjects.tsv --out glossary.tsv ./*.tsv
expect_text err 'glossary.tsv: passed over'
cmp first glossary.tsv

# A checked copy of the glossary is among the lists too, and isn't replaced.
{ printf 'verdict\t'; head -n 1 glossary.tsv; printf 'yes\t'; tail -n 1 glossary.tsv; } > mine.tsv
set -- "$PROGRAM" --from fi --to pt --subjects subjects.tsv --verdicts mine.tsv
expect_exit 0 "$@" --out glossary.tsv ./*.tsv
expect_text glossary.tsv 'via en: tax | checked mine.tsv:2'
expect_exit 2 "$@" --out mine.tsv ./*.tsv

expect_exit 2 "$PROGRAM" --from fi --to pt missing
expect_text err 'no such file or folder'

expect_exit 0 "$PROGRAM" --help
expect_text out usage
