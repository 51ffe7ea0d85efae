# Reviews

## 2027-01-09, of b167b90

Tried on the built program: odd cells, ditto marks and quotes; files cut short, joined, given twice,
linked and piped back in; `--out` on lists, links, folders and a full disk; odd `--meeting` names; and
up to 200,000 lines, with one term, pair or abbreviation repeated thousands of times. On 6,000 random
sets of lists with odd brackets, there was no panic, every copied row took its verdict, and a meeting,
a second copy of a list or an earlier glossary changed no pair. Not tried: a file replaced during a run.

Below, `→` is a tab. Each run has `--from fi --to pt`.

### Bugs

**1. A spreadsheet's quoted note that holds a tab is taken apart. That loses a `no`, joins conflicting
subjects or makes up direct pairs, with no warning and exit code 0.** A numbered list pasted into a
note has such tabs. These files are quoted as Python's `excel-tab` writer quotes them, and each gives
the right answer once the tabs inside the quotes are spaces. In each, the right answer is to ignore the
note, as README.md says, or at least to name the line as skipped.

- `--verdicts v.tsv a.tsv`, where a.tsv has `fi→pt` and `pankki→margem`, and v.tsv is

      fi→pt→note→verdict
      pankki→margem→"Wrong:
      1.→that is ranta"→no

  The pair should be rejected (NOTES.md, rule 8). The glossary has `pankki margem direct`.
- `a.tsv b.tsv`, where b.tsv has `en→pt` and `bank→margem [geography]`, and a.tsv is

      fi→en→note→subject
      pankki→bank→"See:
      1.→Aino"→finance

  There should be no pair, since finance conflicts with geography (SPEC.md, and rule 1). The glossary
  has `pankki margem tentative geography`.
- `a.tsv` alone, which is

      fi→pt→note
      pankki→banco→"Two uses:
      1.→institution
      2.→building"

  *Pankki* should be the only row. There are two more, both direct: `1.` is `institution`, and `2.` is
  `building"`.

**2. With `--subjects` given twice, the first file is dropped in silence.** a.tsv has `fi→en` and
`vero→tax [rahoitus]`, b.tsv has `en→pt` and `tax→imposto [finance]`, s1 has `finance→rahoitus`, and s2
has `law→oikeus`. `--subjects s2 --subjects s1 a.tsv b.tsv` gives `vero imposto`, but
`--subjects s1 --subjects s2 a.tsv b.tsv` gives no pair. Both exit with 0, and neither warns. NOTES.md
says that the order of the arguments makes no difference, so both should use both files, or be refused.
It's an easy slip, since `--verdicts` and `--meeting` may be repeated.

### For the owner to decide

Each of these was seen, and could hurt a user, but may be what you want. All exit with 0.

The documents name these:
- **A meeting's row isn't always first.** With `--meeting fisheries`, a direct *posição* (politics)
  stays above a tentative *unidade populacional* (fisheries). That follows SPEC.md, and not the ticket.
  It's the open question in NOTES.md.
- **`--out` discards corrections.** A glossary with a corrected cell and an added row was replaced
  without a word. `--left-out --out` replaces a glossary too.
- **A `no` can miss.** One in a column with no heading, a tab too far right, is ignored without a
  warning. One in `law, tax` leaves the pair's row in `fish, law`. One on `EKP`, `BCE` leaves
  `Euroopan keskuspankki (EKP)`, `BCE`.
- **Different meanings are joined** by `interface (IT)` and `interface [chemistry]`, by
  `AI (agriculture)` and `AI [computing]`, by `livre (m)` and `livre (f)`, and, with a warning, when the
  subject column is headed `aihe`.
- **Round brackets become subjects.** `Nações Unidas (ONU)` and `unidade (fem.)` are then kept from
  labeled translations. `kromi(III)` and `artigo 6(1)(iii)` become `kromi` and `artigo 6(1)`, in the
  subject `iii`, though `kromi(VI)` stays whole.
- **Only three ditto marks are known.** `“`, which a word processor makes of `"`, counts as no subject
  in a subject column. So do `„`, `»`, `''` and `-||-`. So `pankki→bank→“` under a finance line is joined
  to `margem [geography]`, with no warning.
- **An earlier glossary can come back as a list,** despite rule 7, if it has only direct rows and an
  added column, or has lost its `evidence` column. In the second case its tentative rows turn direct.
  The only warnings are about ignored columns.
- **Short terms with capitals pass for abbreviations.** `1.5°C` loses its dot, and is joined to `15°C`.
  `ETA-maa; ETA-valtio` gives *ETA-maa* no row of its own.
- **A line break parts synonyms,** so a name that's wrapped in its cell, `Euroopan` above
  `keskuspankki`, gives two direct rows.

They don't name these:
- **Two lists in one file,** as `cat` makes. After `fi→pt` and `vero→imposto`, the lines `fi→en` and
  `pankki→bank` give *en* and *bank* as direct Portuguese, with no warning.
- **A `no` on a refused join rejects another row.** In a `--left-out` table, a `no` beside `kanta`,
  `reserva`, `fisheries vs finance` only agrees with the program. But it also rejects a direct
  `kanta→reserva` that has no subject.
- **Meanings with no semicolon, in round brackets.** `banco (finance) margem (river)` is one direct term,
  `banco (finance) margem`. With square brackets the line is skipped.

## 2027-01-09, a second review, of 2ef397c

The code is the same as above, so those findings stand, and aren't repeated. The notation is the same.

Tried on the built program: what a subjects file may hold; cells in which two rules meet; which other
rows a verdict reaches; odd file names, line ends and output streams; a list or the `--out` file
replaced or removed while the run waited on a pipe; 3,000 files; and lists with synonyms and subjects
that give 630,000 rows (7 s, 1.1 GB). On 3,000 random sets of lists there was no panic, and shuffling
the lines and files, or swapping the columns, changed no pair or mark. In one set, swapping `--from`
and `--to` changed whether a tentative pair was left out, which no rule forbids.

### Bugs

All five exit with 0, and give no warning.

**1. A subjects file merges two subjects whose names start alike, and so joins conflicting entries.**
a.tsv has `fi→en` and `syyte→charge [rikosoikeus]`, b.tsv has `en→pt` and
`charge→ónus [siviilioikeus]`, and s is

    law (criminal)→rikosoikeus
    law (civil)→siviilioikeus

`--subjects s a.tsv b.tsv` should give no pair, as it does without s, since criminal and civil law are
on different lines (SPEC.md, and rule 1). Or s should be refused, as it is with its columns swapped.
The glossary has `syyte ónus tentative law`. `transport, air` and `transport, sea` are merged too.

**2. An abbreviation that follows its term's label goes to the next meaning.** a.tsv has `fi→en` and
`komissio→European Commission [politics]; EC; commission [trade]`, and b.tsv is

    en→pt
    EC [trade]→comércio eletrónico
    EC [politics]→Comissão Europeia

*Komissio* should be *Comissão Europeia*. NOTES.md says that an abbreviation goes with the synonym
before it, unless it only spells another, and here it spells only the one before. (NOTES.md also lets a
label cover the synonyms before it, but no owner would want this result.) The only row is
`komissio comércio eletrónico tentative trade`. With `--to en`, a direct row has `commission (EC)`.

**3. A ditto mark in a subject's brackets is read as no subject.** b.tsv has `en→pt` and
`bank→margem [geography]`, and a.tsv is

    fi→en
    korko→interest [finance]
    pankki→bank ["]

Line 3 should be named as skipped, with exit code 1, as README.md says of a ditto mark for a subject.
The glossary has `pankki margem tentative geography`. Likewise `", law` in a subject column is read
as just `law`.

**4. A verdict on a term that ends with a sign in brackets also hits the term without it.** a.tsv is

    fi→pt
    korko→juro
    korko (%)→taxa de juro; juro

and v has `fi→pt→verdict` and `korko (%)→juro→no`. The glossary treats *korko* and *korko (%)* as two
terms, so `--verdicts v a.tsv` should keep `korko juro direct`, as NOTES.md says of `Article 5 (2)`.
Both `juro` rows go, and *korko* has none left. In the same way, a `yes` on `osuus (%)` marks an
inferred row of *osuus* as checked, against rule 9. `(€)`, `(+)` and `(?)` reach the bare term too.

**5. Lists whose names aren't UTF-8 can be cited alike, and then share concepts.** `Мария.tsv` and
`Елена.tsv` are named in Windows-1251, as an old archive may leave them. Below `fi→pt`, one has
`pankki→banco` and the other `vero→imposto`. `*.tsv` should give two concepts, with citations that can
be told apart, or be refused. Both rows are in concept 1, and both cite `�����.tsv:2`.

### For the owner to decide

Each of these was seen, and could hurt a user, but may be what you want. All exit with 0.

The documents name these:
- **A subject in round brackets is missed unless it's at the very end or start.** `banco (finance).`,
  `caixa (finance) f` and `liitäntä(IT)` are unlabeled terms, even if the subjects file has the name.
  So `ranta→bank [geography]` is joined to the first two.
- **A ditto mark can swallow the next line,** if that line's first cell ends with `"`. Under
  `de→pt→note→subject`, the lines `Bank→banco→"` and `„Fit für 55"→Objetivo 55` give one row, *Bank*,
  in the subject `objetivo 55`. The second line isn't named, despite rule 5.
- **A verdicts file's subject column under another heading,** such as `aihe`, gets no warning, as a
  list's would. A `no` in fisheries then rejects the pair in politics too.
- **A slip with `*` loses a file.** `--subjects *.tsv` takes the first list for the subjects file, in
  silence. `--verdicts checked*.tsv` applies only the first, and passes over the rest with a warning.
- **Any code is a language.** Lists headed `sv` and `SE`, both Swedish, confirm each other.
- **One label in mid-cell makes up a word.** `banco [finance] margem` is the direct term `banco margem`.

They don't name these:
- **A placeholder is a shared word.** A spreadsheet's `#N/A` in the English and French columns gives
  `pankki margem confirmed`. With 1,000 in each of two lists, there are a million tentative rows.
- **A subject after a full form and a comma becomes part of the term.**
  `EC (electrical conductivity, physics)` is joined to `EC [politics]`, though
  `electrical conductivity (EC, physics)` isn't.
- **A slash in the subjects file makes two subjects one.** After `agriculture/fisheries→AGRIFISH`,
  `stock [agriculture]` is joined to `stock [fisheries]`.
- **Numbered meanings get the wrong label.** In `1. [finance] banco; caixa; 2. [geography] margem`,
  *caixa* is in geography, and the numbers stay in the terms.
- **What's settled for a term isn't for its synonym.** With `pankki; rahalaitos→bank`, a French route
  for *pankki* alone leaves out *pankki*, *margem*, but *rahalaitos*, *margem* stays as tentative.
  NOTES.md's rule for "another meaning" reads as if both would go.
- **Romanian `ş` and `ș` are different letters,** as are `ţ` and `ț`, so `ştiinţă` doesn't meet `știință`.
