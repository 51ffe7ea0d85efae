# Notes

## Open questions about the spec
There are none.

## Rules that must always hold
1. Two entries whose subject labels conflict are never joined, neither in one pair nor in one
   concept, and not by way of an unlabeled entry either.
2. A term's direct translations always come before its inferred ones, even with `--meeting`.
3. Every inferred pair, checked or not, cites the lines that connect it, and those lines really do.
4. A pair is marked direct only if one line gives it, and confirmed only if routes through two
   different languages agree on it.
5. Nothing goes missing in silence. Every line of a list, apart from its header, blank lines and
   comments, is either used or named as skipped. If it's inside a quoted cell that has tabs, a
   warning says so. Two lines that can't be told from a spreadsheet's two-line cell are one row, with
   no warning, as README.md's limits say. I can see each pair that was left out, and why.
6. My colleagues' lists are never changed, and nor is a file with a `verdict` column.
7. Nothing in an earlier glossary ever comes back as evidence, and running the same command twice
   gives the same glossary. A file with a `verdict` column is never read as a list.
8. A pair that I've rejected is never in the glossary in that subject, whatever lists I add.
9. A row is marked checked only if a `yes` of mine covers it. A verdict never makes a pair that the
   lists don't give, and never joins conflicting subjects.
10. `--meeting` only changes the order of the rows and the concepts' numbers. The pairs, marks,
    subjects and evidence are the same, and so is which rows share a concept.
11. A tab in a spreadsheet's note never changes a pair, a subject or a verdict, unless the note starts
    like a ditto mark, as README.md's limits say.

## Other rules
- Two entries conflict when each has a label that the other lacks. So `[law, tax]` joins `[law]`, but
  not `[law, fisheries]`. An unlabeled entry conflicts with none.
- An entry's labels are those of both its cells and of its subject columns, apart from any that it
  lacks and that a conflicting meaning in its cell has. So in `banco [finance]; margem [river]`, each
  meaning keeps just its own, even if the subject column says `finance, river`.
- A route is two lines, so Finnish to English to French to Portuguese isn't tried.
- Two routes confirm each other only if they go through different languages. Two lists that both go
  through English don't.
- A subject column may also be headed `subjects`, `domain`, `field`, `topic` or `label`. Under
  any other heading it's ignored with a warning, and gives its lines no labels.
- Round brackets at either end of a term hold a subject, unless it's a grammar mark, an abbreviation
  or a full form. So a remark such as `(informal)` is a subject. A subject that spells its term, or
  that its term spells, is read as an abbreviation or a full form.
- A term lends its abbreviation to the other cell however that's written, be it `(WTO)`, `; WTO` or
  `(abbr. WTO)`. Only spaces and hyphens part its words, and a sign such as `&` isn't one.
- A note that the subjects file names is always a subject. So is a grammar mark in capitals of two
  letters or more, such as `PL`.
- A label covers the unlabeled synonyms before it, or after it if the cell starts with a label. Any
  that are left over take the nearest one. But an unlabeled abbreviation that spells the term just
  before it takes that term's label, even if other abbreviations stand between them. One that doesn't
  spell it is labeled as any synonym is.
- A line whose synonyms have different labels is one entry for each meaning. It's skipped if one of
  those conflicts with everything in the other cell.
- A line is also skipped if it lacks a term, has unbalanced brackets or a control character, has a
  cell under no heading, or has a label that covers no term, as `banco [finance]; [river]` does.
  A list or a column that isn't used gets a warning, but exit code 0.
- A line is skipped too if a synonym has two or more subject notes in square brackets, and one of
  them has words of the term on both sides, as in `banco [finance] margem [river]`. A grammar mark
  isn't a subject note, and neither a note in round brackets nor punctuation is a word.
- A ditto mark may have spaces, hyphens or dashes on either side. Two of them never run their lines
  together, even with blank lines or comments between them. One in a list's column with no heading
  skips its line, since it may stand for a subject. One in a term's round brackets, as in `inch (")`,
  doesn't.
- If one line ends with a lone `"`, a later one starts with one, and the lines between have words
  but no tab, the quotes are ditto marks if both have other cells on their lines. So a spreadsheet's
  row is named as skipped if a cell in the middle of it both starts and ends with a line break.
  Otherwise they're a quoted cell, as they are if the closing quote follows a word.
- The warning for a quoted cell with a tab and a line break names that cell's last line. It's given
  for a comment and for a skipped row too, and in a verdicts file or a subjects file as in a list. A
  lone `"` can close such a cell, since a note may end with a tab or a line break.
- A subjects file is refused if it has a control character or a tab inside a name, or gives one name
  to two subjects. Two of its lines that start with the same name are one subject. A cell that only
  repeats a name, as `law; Law` does, is one name.
- A line that starts with `#` is a comment, unless a letter or digit follows at once and the line
  has a second cell, as an entry for `#MeToo` does. Below a list's header, a placeholder such as
  `#¡REF!` with a tab after it is never a comment, and its line is named as skipped.
- A cell of several placeholders skips its line too. `N/A (not applicable)` is a term with its
  abbreviation. A placeholder never skips a verdict, and in a subject column it's read as subjects.
- A comma or an unspaced slash separates synonyms only beside a note, which the brackets of
  `member(s)` and `Rule 5(2)` aren't. A line break in a quoted cell separates them too, and that row
  is cited by its first line.
- Terms are compared without regard to case, spacing, grammar marks, invisible characters or the
  style of apostrophes. Accents count, and `ß` isn't `ss`. A word in capitals of up to eight letters
  keeps its case and loses its dots, so `CAP` isn't `cap`.
- An abbreviation that's listed as a synonym goes with the one before it, unless it only spells
  another. A bracketed abbreviation or grammar mark with no term goes with the synonym before it.
- An abbreviation that's marked `abbr.` keeps whatever its own round brackets hold, as `5(1,2)` does.
- An abbreviation links two lines only if one of them has it without a full form.
- A language's region is ignored, so `pt-BR` is `pt`. A three-letter code stands for the two-letter
  one if there is one, so `rus` is `ru`. `nb` is `no`.
- A pair that holds in two conflicting subjects has a row for each, and unlabeled lines support both.
- Each line or route is cited in a row with the best mark that its labels allow, so adding a line
  never lowers a pair's best mark. Two rows of a pair may then show the same subjects, if they cite
  lines that conflict.
- Direct, checked and confirmed pairs are settled. They're one concept if they rest on the same
  lines, or go between the same term and shared word on one line. A tentative pair joins one only if
  it rests on the same lines. Meanings on one line that have different labels count as different
  lines here. A rejected pair is in no concept, and settles nothing.
- A tentative pair is left out as "another meaning" if, on each of its routes, settled pairs put the
  shared word in different concepts on the two lines. If only one line is settled like that, the
  pair stays.
- Rows are in order of source term, ignoring case and accents, and not by the language's own
  alphabet. Equally sure rows go by target term. The order of the arguments makes no difference.
- With `--meeting`, a term's direct rows are in three groups, and then so are its inferred ones: those
  that show one of the meeting's subjects, those that show no subject, and the rest. Showing two of
  the meeting's subjects is no better than showing one.
- Each `--meeting` needs a name, even if another has one. A name that no row has gets one warning, as
  it was typed, even with `--left-out`. A pair that's left out isn't a row here.
- A term is spelled as on the first line that gives the pair, with the abbreviations of all of them.
- File names that differ only by a leading `./` are one file. A list is cited as it was named, or
  without the `./` if it was named both ways. Any other path to it counts as another file.
- A file is passed over as written by this program if it has exactly its columns, or has an
  `evidence` column and a citation of a route. Delete that column to use it as a list.
- `--out` takes a file for an earlier glossary only if it has exactly the columns that this program
  writes. So one to which I've added a column, even with no heading, is left alone. One in which
  I've changed cells or added rows is replaced.
- In tab-separated output, a cell that starts with `=`, `+`, `-` or `@` gets a `'` before it, so
  that a spreadsheet won't run it.
- A verdict covers each row of its pair whose `subject` cell doesn't conflict with its own subjects.
  A pair that's left out as "another meaning" is a row here, but a refused join isn't. A verdict's
  subjects are never added to a row.
- So a `no` in `law, tax` doesn't cover a row in `fish, law`, and a pair that I rejected can come back
  in a subject that overlaps. A `no` in `law` covers both, and one with no subject covers every row.
- If a `yes` and a `no` cover one row, the `no` wins, and a warning names the first of each. The
  first verdict is by file name, without any `./`, and then by line. A verdicts file is cited as
  `--verdicts` named it, or without the `./` if it named it both ways.
- A verdicts file's subject columns are headed as a list's are. If it has two columns in one
  language, the first has the terms. If it has two `verdict` columns, both count.
- In a verdicts file, a cell in a column with no heading is ignored, and doesn't skip its line.
- A line with a verdict is skipped if a term or a subject is a ditto mark or has a control
  character. So is one that a list would skip for a term's brackets, unless it matches a row. A line
  with no verdict is only skipped for a tab in a term or a subject, since stray quotes may have taken
  its verdict into that cell.
- In a verdict's term, square brackets hold a subject, but round ones never do, since a glossary
  writes abbreviations in them. A cell with several synonyms covers nothing.
- A verdict on `Article 5 (2)` isn't one on `Article 5`, and one on `ECB (European Central Bank)`
  isn't one on `ECB`, unless the lists give that term what's in the brackets as its abbreviation.
- A verdict on a row that an older glossary cut short, as in `act (Art. 5(1)`, covers the whole
  `act (Art. 5(1,2))`.
- A glossary's row may start with a term such as `# of votes`. So a comment in a verdicts file counts
  if it's a verdict on a term that starts with its `#`. It never gets a warning of its own.
- Rejected pairs come last in `--left-out`, by source and then target term, in the glossary's order.
