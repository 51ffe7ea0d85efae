# Notes

## Open questions about the spec
There are none.

## Rules that must always hold
These are about the lines, terms, subjects and languages as the program reads them. README.md's limits
say where it misreads one.

1. Two entries whose subjects conflict are never joined, neither in one pair nor in one concept, and
   not by way of an unlabeled entry either.
2. A term's direct translations always come before its inferred ones, even with `--meeting`.
3. Every inferred pair, checked or not, cites the lines that connect it, and those lines really do.
4. A pair is marked direct only if one line gives it, and confirmed only if routes through two
   different languages agree on it.
5. Nothing goes missing in silence. Every line of a list, apart from its header, blank lines and
   comments, is used, is named as skipped, or is inside a quoted cell. That cell gets a warning if it
   has tabs. I can see each pair that was left out, and why.
6. My colleagues' lists are never changed, and nor is a file with a `verdict` column.
7. A glossary never comes back as evidence while it has the columns that it was written with, or has
   an `evidence` column and cites a route. A file with a `verdict` column is never read as a list.
   Running the same command twice gives the same glossary.
8. The glossary has no row that a `no` of mine covers, whatever lists I add.
9. A row is marked checked only if a `yes` of mine covers it. A verdict never makes a pair that the
   lists don't give, and never joins conflicting subjects.
10. `--meeting` only changes the order of the rows and the concepts' numbers. The pairs, marks,
    subjects and evidence are the same, and so is which rows share a concept.
11. A tab in a spreadsheet's note never changes a pair, a subject or a verdict, unless the note starts
    like a ditto mark.

## Other rules

### Files
- File names that differ only by a leading `./` are one file, and any other path to it counts as
  another. A list or a verdicts file is cited as it was named, or without the `./` if it was named both
  ways. The order of the lists and of the verdicts files makes no difference.
- A language's region is ignored, so `pt-BR` is `pt`. A three-letter code stands for the two-letter
  one if there is one, so `rus` is `ru`. `nb` is `no`.
- A subject column may also be headed `subjects`, `domain`, `field`, `topic` or `label`, in a list or
  a verdicts file. A list that no route can use gets a warning, but exit code 0.
- A line that starts with `#` is a comment, unless a letter or digit follows at once and the line has
  a second cell, as an entry for `#MeToo` does. Below a list's header, a placeholder such as `#¡REF!`
  with a tab after it is named as skipped. In a verdicts file, a comment counts if it's a verdict on a
  term that starts with its `#`, such as `# of votes`, but gets no warning if it covers nothing.
- A row is cited by its first line. A quoted cell with a tab and a line break gets its warning in every
  kind of file, even in a comment or a skipped row.
- A ditto mark may have spaces, hyphens or dashes on either side. A lone `"` that ends a line and one
  that starts a later line are two ditto marks, unless the lines between have words outside comments,
  have no tab, and one of the quotes has no other cell on its line. So a spreadsheet's row is named as
  skipped if a cell in the middle of it both starts and ends with a line break.
- A subjects file is refused if it has a control character or a tab inside a name, or gives one name
  to two subjects. Two of its lines that start with the same name are one subject. A cell that only
  repeats a name, as `law; Law` does, is one name.
- `--out` takes a file for an earlier glossary only if it has exactly the columns that this program
  writes. So one to which I've added a column, even with no heading, is left alone.
- In tab-separated output, a cell that starts with `=`, `+`, `-` or `@` gets a `'` before it, so
  that a spreadsheet won't run it.

### Cells
- A comma or an unspaced slash separates synonyms only beside a note, which the brackets of
  `member(s)` and `Rule 5(2)` aren't.
- Round brackets at the very start or end of a term hold a subject, unless it's a grammar mark, an
  abbreviation or a full form. So a remark such as `(informal)` is a subject. So is any note that the
  subjects file names, and a grammar mark in capitals of two letters or more, such as `PL`.
- A label covers the unlabeled synonyms before it, or after it if the cell starts with a label. Any
  that are left over take the nearest one. An abbreviation that spells the term before it takes that
  term's label even if other abbreviations stand between them.
- An abbreviation that's listed as a synonym goes with the one before it in its meaning, unless it only
  spells another. A bracketed abbreviation or grammar mark with no term goes with the synonym before
  it. One that's marked `abbr.` keeps whatever its own round brackets hold, as `5(1,2)` does. A term
  lends its abbreviation to the other cell however that's written, and a sign such as `&` isn't one of
  its three words.
- A line whose synonyms have different labels is one entry for each meaning. An entry's labels are
  those of both its cells and of its subject columns, apart from any that it lacks and that a
  conflicting meaning in its cell has. So in `banco [finance]; margem [river]`, each meaning keeps just
  its own, even if the subject column says `finance, river`.
- Beside README.md's reasons, a list's line is skipped if it has any of these:
  - a missing term, unbalanced brackets or a control character
  - a cell under no heading, even a ditto mark, since it may be a subject
  - a label that covers no term, as in `banco [finance]; [river]`
  - a meaning that conflicts with everything in the other cell, where either cell has several
  - a synonym with two or more subject notes in square brackets, one of which has words on both sides,
    as in `banco [finance] margem [river]`. A grammar mark isn't a subject note, and neither a note in
    round brackets nor punctuation is a word.
  - a term cell with several placeholders and nothing else. But `N/A (not applicable)` is a term with
    its abbreviation, and a placeholder in a subject column is read as subjects.

### Pairs and concepts
- Terms are compared without regard to case, spacing, grammar marks, invisible characters or the
  style of apostrophes. Accents count, and `ß` isn't `ss`. A word that's mostly capitals, of up to
  eight letters, keeps its case and loses its dots, so `CAP` isn't `cap`. An abbreviation links two
  lines only if one of them has it without a full form.
- A route is only two lines, so Finnish to English to French to Portuguese isn't tried.
- A pair that holds in two conflicting subjects has a row for each, and unlabeled lines support both.
  Each line or route is cited in a row with the best mark that its labels allow, so adding a line
  never lowers a pair's best mark. Two rows of a pair may then show the same subjects, if they cite
  lines that conflict.
- Direct, checked and confirmed pairs are settled. They're one concept if they rest on the same
  lines, or go between the same term and shared word on one line. A tentative pair joins one only if
  it rests on the same lines. Meanings on one line that have different labels count as different
  lines here. A rejected pair is in no concept, and settles nothing.
- A tentative pair is left out as "another meaning" if, on each of its routes, settled pairs put the
  shared word in different concepts on the two lines. If only one line is settled like that, the
  pair stays.
- A term is spelled as on the first line that gives the pair, with the abbreviations of all of them.
- Rows are in order of source term, ignoring case and accents, and not by the language's own
  alphabet. Equally sure rows go by target term. Rejected pairs come last in `--left-out`, by source
  and then target term.
- Each `--meeting` needs a name, even if another has one. Showing two of the meeting's subjects ranks a
  row no higher than showing one. A name that no row has gets one warning, as it was typed, even with
  `--left-out`. A pair that's left out isn't a row here.

### Verdicts
- A verdict covers a pair that's left out as "another meaning", but not a refused join, and its
  subjects are never added to a row. A `no` in `law, tax` doesn't cover a row in `fish, law`, so a pair
  that I rejected can come back in a subject that overlaps. A `no` in `law` covers both, and one with
  no subject covers every row.
- Where several verdicts cover a row, the evidence and the warnings cite the first `yes` and the first
  `no`. That's by file name, without any `./`, and then by line.
- If a verdicts file has two columns in one language, the first has the terms. If it has two `verdict`
  columns, both count. A cell under no heading is ignored.
- In a verdict's term, square brackets hold a subject, but round ones never do, since a glossary
  writes abbreviations in them. A cell with several synonyms covers nothing. A verdict on
  `Article 5 (2)` isn't one on `Article 5`, and one on `ECB (European Central Bank)` isn't one on `ECB`,
  unless the lists give that term what's in the brackets as its abbreviation. One on a row that an
  older glossary cut short, as in `act (Art. 5(1)`, covers the whole `act (Art. 5(1,2))`.
- Beside README.md's reasons, a line with a verdict is skipped if a term or a subject has a control
  character. So is one that a list would skip for a term's brackets, unless it matches a row. A
  placeholder doesn't skip it. A line with no verdict is only skipped for a tab in a term or a subject,
  since stray quotes may have taken its verdict into that cell.
