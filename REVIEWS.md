# Reviews

## 2027-01-09, of b167b90

Tried on the built program: odd cells, ditto marks and quotes; files cut short, joined, given twice,
linked and piped back in; `--out` on lists, links, folders and a full disk; odd `--meeting` names; and
up to 200,000 lines, with one term, pair or abbreviation repeated thousands of times. On 6,000 random
sets of lists with odd brackets, there was no panic, every copied row took its verdict, and a meeting,
a second copy of a list or an earlier glossary changed no pair. Not tried: a file replaced during a run.

Below, `→` is a tab. Each run has `--from fi --to pt`.

### Bugs

**1. A spreadsheet's quoted note that holds a tab is taken apart. That loses a `no`, joins conflicting
subjects or makes up direct pairs, with no warning and exit code 0.** A numbered list pasted into a
note has such tabs. These files are quoted as Python's `excel-tab` writer quotes them, and each gives
the right answer once the tabs inside the quotes are spaces. In each, the right answer is to ignore the
note, as README.md says, or at least to name the line as skipped.

- `--verdicts v.tsv a.tsv`, where a.tsv has `fi→pt` and `pankki→margem`, and v.tsv is

      fi→pt→note→verdict
      pankki→margem→"Wrong:
      1.→that is ranta"→no

  The pair should be rejected (NOTES.md, rule 8). The glossary has `pankki margem direct`.
- `a.tsv b.tsv`, where b.tsv has `en→pt` and `bank→margem [geography]`, and a.tsv is

      fi→en→note→subject
      pankki→bank→"See:
      1.→Aino"→finance

  There should be no pair, since finance conflicts with geography (SPEC.md, and rule 1). The glossary
  has `pankki margem tentative geography`.
- `a.tsv` alone, which is

      fi→pt→note
      pankki→banco→"Two uses:
      1.→institution
      2.→building"

  *Pankki* should be the only row. There are two more, both direct: `1.` is `institution`, and `2.` is
  `building"`.

**2. With `--subjects` given twice, the first file is dropped in silence.** a.tsv has `fi→en` and
`vero→tax [rahoitus]`, b.tsv has `en→pt` and `tax→imposto [finance]`, s1 has `finance→rahoitus`, and s2
has `law→oikeus`. `--subjects s2 --subjects s1 a.tsv b.tsv` gives `vero imposto`, but
`--subjects s1 --subjects s2 a.tsv b.tsv` gives no pair. Both exit with 0, and neither warns. NOTES.md
says that the order of the arguments makes no difference, so both should use both files, or be refused.
It's an easy slip, since `--verdicts` and `--meeting` may be repeated.

### For the owner to decide

Each of these was seen, and could hurt a user, but may be what you want. All exit with 0.

The documents name these:
- **A meeting's row isn't always first.** With `--meeting fisheries`, a direct *posição* (politics)
  stays above a tentative *unidade populacional* (fisheries). That follows SPEC.md, and not the ticket.
  It's the open question in NOTES.md.
- **`--out` discards corrections.** A glossary with a corrected cell and an added row was replaced
  without a word. `--left-out --out` replaces a glossary too.
- **A `no` can miss.** One in a column with no heading, a tab too far right, is ignored without a
  warning. One in `law, tax` leaves the pair's row in `fish, law`. One on `EKP`, `BCE` leaves
  `Euroopan keskuspankki (EKP)`, `BCE`.
- **Different meanings are joined** by `interface (IT)` and `interface [chemistry]`, by
  `AI (agriculture)` and `AI [computing]`, by `livre (m)` and `livre (f)`, and, with a warning, when the
  subject column is headed `aihe`.
- **Round brackets become subjects.** `Nações Unidas (ONU)` and `unidade (fem.)` are then kept from
  labeled translations. `kromi(III)` and `artigo 6(1)(iii)` become `kromi` and `artigo 6(1)`, in the
  subject `iii`, though `kromi(VI)` stays whole.
- **Only three ditto marks are known.** `“`, which a word processor makes of `"`, counts as no subject
  in a subject column. So do `„`, `»`, `''` and `-||-`. So `pankki→bank→“` under a finance line is joined
  to `margem [geography]`, with no warning.
- **An earlier glossary can come back as a list,** despite rule 7, if it has only direct rows and an
  added column, or has lost its `evidence` column. In the second case its tentative rows turn direct.
  The only warnings are about ignored columns.
- **Short terms with capitals pass for abbreviations.** `1.5°C` loses its dot, and is joined to `15°C`.
  `ETA-maa; ETA-valtio` gives *ETA-maa* no row of its own.
- **A line break parts synonyms,** so a name that's wrapped in its cell, `Euroopan` above
  `keskuspankki`, gives two direct rows.

They don't name these:
- **Two lists in one file,** as `cat` makes. After `fi→pt` and `vero→imposto`, the lines `fi→en` and
  `pankki→bank` give *en* and *bank* as direct Portuguese, with no warning.
- **A `no` on a refused join rejects another row.** In a `--left-out` table, a `no` beside `kanta`,
  `reserva`, `fisheries vs finance` only agrees with the program. But it also rejects a direct
  `kanta→reserva` that has no subject.
- **Meanings with no semicolon, in round brackets.** `banco (finance) margem (river)` is one direct term,
  `banco (finance) margem`. With square brackets the line is skipped.
