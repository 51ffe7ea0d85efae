#!/bin/sh
# Tests the output and exit codes of the built program, $PROGRAM. It runs in an empty folder.
set -eu

# Runs a command, saves what it prints in the files out and err, and checks its exit code.
expect_exit() {
  expected_code=$1
  shift
  code=0
  "$@" > out 2> err || code=$?
  if [ "$code" != "$expected_code" ]; then
    echo "$*: expected exit code $expected_code, but got $code: $(cat err)"
    exit 1
  fi
}

expect_text() {
  grep -qF -- "$2" "$1" || { echo "expected '$2' in $1, but got: $(cat "$1")"; exit 1; }
}

printf 'fi\ten\nvero\ttax\n' > a
printf 'en\tpt\ntax\timposto\n' > b
expect_exit 0 "$PROGRAM" --from fi --to pt a b
expect_text out 'a:2 + b:2 via en: tax'

# The second time, the shell puts the glossary among the lists.
cp a a.tsv
cp b b.tsv
printf 'finance\trahoitus\n' > subjects.tsv
expect_exit 0 "$PROGRAM" --from fi --to pt --subjects subjects.tsv --out glossary.tsv ./*.tsv
cp glossary.tsv first
expect_exit 0 "$PROGRAM" --from fi --to pt --subjects subjects.tsv --out glossary.tsv ./*.tsv
expect_text err 'glossary.tsv: passed over'
cmp first glossary.tsv

expect_exit 2 "$PROGRAM" --from fi --to pt missing
expect_text err 'no such file or folder'

expect_exit 0 "$PROGRAM" --help
expect_text out usage
