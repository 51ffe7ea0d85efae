#!/bin/sh
# Runs README.md's examples with the built program, $PROGRAM, and checks that it shows what they print.
set -eu
project=$(cd "$(dirname "$0")/.." && pwd)

# Runs an example in its folder. Each line of both streams has to be in README.md, indented.
expect_shown() {
  folder=$1
  shift
  (cd "$project/$folder" && "$PROGRAM" "$@") > printed 2>&1
  if sed 's/^/    /' printed | grep -vxFf "$project/README.md"; then
    echo "README.md doesn't show those lines, from the example in $folder"
    exit 1
  fi
}

expect_shown examples --from fi --to pt --aligned fi-en.tsv fi-fr.tsv fi-pt.tsv fr-pt.tsv pt-en.tsv
expect_shown examples/meeting --from fi --to pt --meeting fisheries --aligned \
  en-pt.tsv fi-en.tsv fi-fr.tsv fr-pt.tsv
