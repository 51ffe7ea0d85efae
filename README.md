# Interpreter Glossary Bridge

This command makes a meeting glossary for an interpreter out of colleagues' term lists. You may need
Finnish to Portuguese, and only have lists that go through English or French. It joins their lines
where they share a word, and keeps that word's different meanings apart. Each pair that it writes is
marked by how sure it is, and cites the lines behind it.

## Making a glossary

A list is a text file with a tab between its columns, and its first line names its two languages. This
is `examples/fi-en.tsv`, with its columns lined up for reading:

    # Aino, ECON and ENVI
    fi                           en                           subject
    Euroopan keskuspankki (EKP)  European Central Bank (ECB)  finance
    pankki                       bank
    ranta                        bank; shore
    lakiesitys                   bill                         law
    lasku                        bill; invoice                trade
    esittelijä                   rapporteur
    varjoesittelijä              shadow rapporteur

That folder has four more short lists, which lead on to Portuguese. From the top of the project, build
the program and run it on all five:

    stet build -o tmp/glossary-bridge
    cd examples
    ../tmp/glossary-bridge --from fi --to pt --aligned *.tsv

It prints the glossary, and then a summary line on standard error:

    fi                           pt                          status     subject  concept  evidence
    esittelijä                   relator                     direct              1        fi-pt.tsv:2
    esittelijä                   responsável pelo relatório  tentative           2        fi-en.tsv:8 + pt-en.tsv:6 via en: rapporteur
    Euroopan keskuspankki (EKP)  BCE                         tentative  finance  3        fi-en.tsv:3 + pt-en.tsv:2 via en: ECB
    lakiesitys                   proposta de lei             tentative  law      4        fi-en.tsv:6 + pt-en.tsv:5 via en: bill
    lasku                        fatura                      tentative  trade    5        fi-en.tsv:7 + pt-en.tsv:5 via en: bill
    pankki                       banco (m)                   confirmed           6        fi-en.tsv:4 + pt-en.tsv:3 via en: bank | fi-fr.tsv:2 + fr-pt.tsv:2 via fr: banque
    ranta                        margem (f)                  confirmed           7        fi-en.tsv:5 + pt-en.tsv:4 via en: bank | fi-fr.tsv:3 + fr-pt.tsv:3 via fr: rive
    glossary-bridge: 7 pairs: 1 direct, 2 confirmed, 4 tentative; 5 left out (see --left-out)

The evidence for *lasku* says that line 7 of one list and line 5 of another share the English word
"bill". Two such lines are a *route*. Rows that have the same concept number are one meaning, and the
status says how sure a row is:

| Status | Meaning |
|-|-|
| direct | One line of a list gives the pair. |
| checked | The pair is inferred from a route, and you've said `yes` to it. |
| confirmed | Routes through two different languages agree on it. |
| tentative | It has routes through only one language. Check it before you use it. |

English "bank" alone would also lead from *pankki* to *margem*. The route through French shows that
those are different meanings, so that pair is left out. Add `--left-out` to see what was left out and
why, or `--out glossary.tsv` to save the result.

## Writing a list

A list is a tab-separated file in UTF-8 or UTF-16. Its first line names the languages of the first
two columns, in either order. A `subject` column may follow, and a `note` column, which is ignored.
Blank lines and comments that start with `#` are fine. Subjects keep a word's meanings apart, so `bill`
in law is never joined to `bill` in trade.

| A cell may have | Written as |
|-|-|
| synonyms | `bank; lender`, `bank / lender` or `bank \| lender` |
| an abbreviation | `European Central Bank (ECB)`, `ECB (European Central Bank)`, `European Central Bank; ECB` or `arvonlisävero (abbr. alv)` |
| subject notes | `bank [finance]`, `bank (finance)` or `duty [tax, law]` |
| several meanings | `banco [finance]; margem [geography]` |
| a grammar mark | `banco (m)` |

Capitals in round brackets are an abbreviation if they spell their own term. They're also one if the
line's other cell has them as the abbreviation of a term that they spell, and that term has three
words or more (a hyphen parts words too). So `Maailman kauppajärjestö (WTO)` has an abbreviation when
it's beside `World Trade Organization (WTO)`. Otherwise they're a subject, and a name in the
`--subjects` file always is.

An abbreviation with no label that spells the term just before it goes with that term, and takes its
label. So in `European Commission [politics]; EC; commission [trade]`, EC is in politics.

A line that can't be used is skipped, and a warning names it. That happens if it has a ditto mark (`"`,
`”`, `“`, `„`, `«`, `»` or `〃`, perhaps as `-"-`) for a term, or for any one of its subjects in square
brackets or a subject column, so write those out. Other signs, such as `-`, mean no subject.

A line is also skipped if a term cell has only a placeholder, with or without a label. The placeholders
are `n/a`, `#N/A` and `#N/D` in any case, and anything without spaces that starts with `#` and ends
with `!` or `?`, such as `#REF!`.

A cell in quotes may hold line breaks and tabs, as a spreadsheet saves them. One that holds both gets a
warning that names its last line, since two stray quotes could have run lines together. That doesn't
change the exit code. A tab in a term or a subject skips its row. A quote that's never closed is text.

## Options and exit codes

| Option | What it does |
|-|-|
| `--from`, `--to` | Name the two languages. Use a code such as `fi`, or an EU language's name. |
| `--out FILE` | Saves the result. It replaces an earlier glossary, but no other file. |
| `--aligned` | Lines the columns up for reading. Otherwise they're separated by tabs. |
| `--left-out` | Lists the terms with no translation, the joins that were refused and the pairs that you rejected, with reasons. |
| `--subjects FILE` | Says which labels mean the same. Each line has one subject's names, with tabs between them, such as `finance`, `fin.` and `rahoitus`. The file is refused if a cell would be several subjects in a list, as `law (criminal)`, `transport, air` and `agriculture/fisheries` would. Write `criminal law`. |
| `--verdicts FILE` | Applies the verdicts that you've added to a copy of a glossary. It may be repeated. |
| `--meeting SUBJECT` | Puts each term's rows in that subject first, though never an inferred row above a direct one. It may be repeated. |

The lists may be named as `*.tsv`. An earlier glossary among them is passed over with a warning, and
so is a file with a `verdict` column. The `--subjects` and `--verdicts` files are passed over without
one. Save with `--out` then, since `> glossary.tsv` empties the file before it's read, and an empty
list is refused.

It exits with 0 if all went well, 1 if it wrote the glossary but had to skip lines (it names each),
2 if it can't use the request or a file, and 3 if it couldn't write.

## Checking pairs by hand

A *verdict* is your `yes` or `no` on a pair, which later runs obey. These steps run in `examples`.

1. **Save** the glossary.

       ../tmp/glossary-bridge --from fi --to pt --out glossary.tsv *.tsv

2. **Check** it in a spreadsheet. Add a column headed `verdict`, and write `yes` or `no` beside the
   pairs that you're sure of. Leave the rest blank. Save it as tab-separated text under another name,
   such as `checked.tsv`.

       fi          pt                          status     …  verdict
       esittelijä  relator                     direct     …
       esittelijä  responsável pelo relatório  tentative  …  no
       …
       lasku       fatura                      tentative  …  yes

3. **Run again** with that file.

       ../tmp/glossary-bridge --from fi --to pt --verdicts checked.tsv --out glossary.tsv *.tsv

   The summary now starts with `6 pairs: 1 direct, 1 checked, 2 confirmed, 2 tentative`. *Responsável
   pelo relatório* is gone, and *lasku* has this row:

       lasku  fatura  checked  trade  4  fi-en.tsv:7 + pt-en.tsv:5 via en: bill | checked checked.tsv:6

Keep `checked.tsv`, and name it in every run, since the glossary itself remembers nothing. For the
next round, save another file and give `--verdicts` twice. `--out` never replaces either.

| Verdict | What it does |
|-|-|
| `yes` | An inferred pair becomes checked, and ranks just below the direct ones. It tells meanings apart as a confirmed pair does, so accepting two senses of *bill* leaves out the two crossed pairs. A direct row is unchanged. |
| `no` | The pair leaves the glossary, even if it's direct, and `--left-out` lists it as `rejected`. Any pairs that it kept out come back. A `no` wins over a `yes`, with a warning. |

The file only needs the two languages and `verdict`, in any order, so it serves both directions.
With a `subject` column, a verdict covers just the rows whose subjects don't conflict with its own.
Other columns are ignored, so you can also check a `--left-out` table, and say `yes` to a pair that
was taken for another meaning.

Each cell has one term, and its abbreviations and grammar marks make no difference. A full form and
its bare abbreviation are two terms. A verdict never makes a pair that the lists don't give, and one
that covers nothing gets a warning. A line is skipped if it has any other word for a verdict, a verdict
that lacks a term, or a verdict and a ditto mark that would skip a list's line.

## Putting the meeting's subject first

With `--meeting fisheries`, each term's rows in that subject come first, then those with no subject,
and then the rest. Each group keeps its usual order. A row in `fisheries, law` counts. The lists in
`examples/meeting` give *kanta* three translations. Run this from `examples`:

    cd meeting
    ../../tmp/glossary-bridge --from fi --to pt --meeting fisheries --aligned *.tsv

Without `--meeting`, the confirmed *posição* would come first. With it, the program prints this:

    fi     pt                    status     subject    concept  evidence
    kanta  unidade populacional  tentative  fisheries  1        fi-en.tsv:3 + en-pt.tsv:3 via en: stock
    kanta  base                  tentative             2        fi-en.tsv:4 + en-pt.tsv:4 via en: base
    kanta  posição               confirmed  politics   3        fi-en.tsv:2 + en-pt.tsv:2 via en: position | fi-fr.tsv:2 + fr-pt.tsv:2 via fr: position
    glossary-bridge: 3 pairs: 0 direct, 1 confirmed, 2 tentative

**A direct translation still ranks above an inferred one,** whatever their subjects. So a term's
direct rows come first, in those three groups, and then its inferred ones. If *posição* were direct,
it would stay on top. To put *unidade populacional* above it, give that pair a line in a list of your
own, with its subject. A `yes` isn't enough.

For a joint meeting, repeat the option or write `--meeting "fisheries, trade"`. The subjects count
alike. Names are compared as labels are, and `--subjects` applies. One that no row has gets a
warning, and the groups still apply. A `--meeting` with no name in it exits with 2.

Only the order of the rows and the concepts' numbers change. The `--left-out` table and the summary
stay the same.

## Limits

The program misreads some input, mostly with no warning. Each limit here says what to do instead.

### In a cell

Round brackets can't always be told apart, and the rule errs both ways:

| This | Passes for | So it may be | Write instead |
|-|-|-|-|
| `interface (IT)` | an abbreviation | joined to another meaning | `interface [IT]`, or name `IT` in the `--subjects` file |
| `AI (agriculture)` | an abbreviation | joined to another meaning | `AI [agriculture]`, or name `agriculture` in that file |
| `Nações Unidas (ONU)` | a subject | kept from its translation | `Nações Unidas (abbr. ONU)` or `Nações Unidas; ONU` |
| `arvonlisävero (alv)` | a subject | kept from its translation | `arvonlisävero (abbr. alv)` |

- A subject in round brackets is missed unless it's at the very start or end of its term. So *finance*
  is missed in `banco (finance).` and in `banco (finance) margem (river)`. Leave out the full stop, and
  put a semicolon between meanings.
- The ditto mark in `bank (law, ")` is missed, so the subject is just *law*. Write the subjects out.
- Numbered meanings keep their numbers, so `1. banco; 2. margem` has the term *1. banco*. Leave the
  numbers out.
- A line break separates synonyms, so a term that you wrap in its cell gives two. Keep it on one line.
- A short term with capitals loses its dots, so `1.5°C` meets `15°C`. Write `1.5 °C`.
- Romanian `ş` isn't `ș`, so `ştiinţă` doesn't meet `știință`. Use the same letters in every list.
- Grammar marks keep no words apart, so French `livre (m)` meets `livre (f)`, and a book is
  tentatively a pound. Give the two lines subjects.
- Other placeholders, such as `TBD`, count as words, so they can link two lines and confirm a pair. So
  does one that's beside a term, as in `not applicable; n/a`. Leave the cell empty instead.

### In a file

- If a quote opens a line's last cell, and the next line's first cell ends with one, as `„Fit für 55"`
  does, they can't be told from a spreadsheet's two-line cell. That's so whether or not the first quote
  is a ditto mark. The two lines are read as one row, with no warning. Write the ditto mark out, close
  the quote, or use curly quotes.
- A quoted note can't hold a tab if it has nothing but spaces, hyphens or dashes before its first tab
  or line break, because its opening quote then passes for a ditto mark. A pasted list with `-` for
  its bullets is such a note. It's taken apart, perhaps with no warning, so a subject or a verdict
  after it may be lost, and its lines may be read as pairs. Start the note with a word or a number.
- A subject column under an unknown heading, such as `aihe`, gets only a warning, and exit code 0.
  Its labels aren't read, so different meanings may be joined. Head it `subject`.
- Any code passes for a language, so `sv` and `SE` are two, and routes through them confirm each other.
  Head every Swedish column `sv`.
- Two lists in one file are read as one, in the first list's languages. Give each its own file.
- A glossary that has lost its `evidence` column is read as a list, so its pairs come back as direct.
  So is one that cites no route, once you change its columns. Keep such a copy away from the lists.
- Lists whose names aren't UTF-8 can be cited alike, and then share concepts. Rename them.

### In the options and verdicts

- `--subjects` given twice uses only the last file. Put all the subjects in one file.
- `--subjects *.tsv` takes the first list for the subjects file. Name that file before the lists, as
  in `--subjects subjects.tsv *.tsv`.
- A verdict on `korko (%)` also covers `korko`. Write `korko %` in the lists and in the verdict.
- A `no` beside a refused join in a `--left-out` table also rejects that pair's row with no subject.
  Leave the verdict blank beside "conflicting subjects", since that join is refused already.
- `--out` replaces a glossary whose cells you've corrected, or to which you've added rows. Keep your
  corrections in a list of your own, or in a copy of the glossary under another name.

NOTES.md has the finer rules.

## What's proved, and what's tested

A rule that's *proved* holds for every input, and `stet prove` checks the proofs. One that's *tested*
has only been tried on some inputs, which `stet test --scripts` runs.

An *entry* is one meaning on one line of a list, and a *route* is two entries that share a word. Two
sets of subjects *conflict* if each has one that the other lacks. So `law` conflicts with `tax`, but
not with `law, tax` or with no subject. A verdict *covers* a row if it names the row's two terms, and
their subjects don't conflict.

The proofs are about the lists, verdicts and options as the program read them. If it misreads a term
or a subject, or overlooks a verdict, they won't catch that. These are proved:
- **Meanings stay apart.** Two entries whose subjects conflict are never cited in one row, or in rows
  with the same concept number.
- **Direct comes first.** A term's direct rows come before its inferred ones, whatever the meeting.
  Among the direct rows, and again among the inferred, those in the meeting's subjects come first,
  then those with no subject, and then the rest. Within each group, or with no meeting, checked comes
  before confirmed, and confirmed before tentative.
- **A meeting only changes the order,** and the concepts' numbers. The glossary has the same pairs,
  with the same marks, subjects and evidence. The same pairs share a concept, and the same things are
  left out.
- **Citations are real.** Every row cites at least one line or route, which leads from the row's
  source term to its target term, in the two languages that you asked for. Each cited entry is in one
  of your lists, at that file and line. A route's two entries meet in one language, and both have each
  word after "via", though one may have it as an abbreviation.
- **Marks are true.** A row is direct exactly when it cites a direct line. Otherwise it's checked
  exactly when a `yes` covers it, and it cites such a `yes`. Otherwise it's confirmed exactly when it
  cites routes through two different languages.
- **Verdicts are obeyed.** Whatever the lists are, the glossary has no row that a `no` covers. A pair
  is listed as rejected only if a `no` covers it, and it cites such a `no`. A pair that any verdict
  covers is never left out as "another meaning".
- **Nothing is missed,** unless you rejected it. Every direct line is cited in a direct row. If routes
  through two different languages give one pair, and none of their subjects conflict, each is cited in
  a row that isn't tentative. Any other route is cited in a row, or is left out as "another meaning",
  or as "conflicting subjects" if its two entries conflict.
- **No term disappears.** A pair is left out as "another meaning" only if it's tentative and both of
  its terms still have a row. Each source term in a list that's used has a row that doesn't conflict
  with its subjects, or is listed as having no translation.

The proofs stop at both ends:
- They start once a list has been split into rows and cells, and its blank lines and comments have
  been dropped. Each row below the header is then proved to be skipped, or to give an entry for every
  meaning that was found in its first two cells, with that row's line number and those terms.
- They end at the glossary's table, which is proved to keep the rows' order, marks and concept
  numbers. The text of its other columns, and all of the `--left-out` table's, is only tested.

The rest is only tested:
- **Reading a file.** Tests check how a file is decoded and split into rows and cells, how its lines
  are counted, and how ditto marks are told from a spreadsheet's quotes. They check that a tab in a
  note changes nothing, and that lines with tabs which stray quotes run together get a warning.
- **Reading a line.** They check how cells are unpacked, which subjects an entry gets, which cells are
  placeholders or ditto marks, which lines are skipped, and which subjects files are refused.
- **Comparing names.** They check which spellings, language codes and names of subjects count as the
  same, including a meeting's.
- **Reading verdicts.** They check that none is overlooked, which terms and subjects each names, that
  a line copied from a glossary matches its row, and that the first verdict is the one cited.
- **The finer points of the glossary.** They check which rows share a concept, exactly which tentative
  pairs are "another meaning", and which lists count as used. They check that a row shows no subject
  beyond those of the entries that it cites, and that nothing is listed as a gap or a conflict without
  cause.
- **The rest of the order.** They check the order of the source terms, of equally sure rows and of the
  rejected pairs, with a meeting or without.
- **The command.** They check the options, the warnings, the exit codes and the tables' layout. They
  check which names are one file, which files are passed over, and that a second run gives the same
  glossary. A simulation checks that a crash or a full disk leaves the old glossary or the new one.
- **Size.** Four lists of 50,000 lines each take about two seconds and 600 MB. A verdict on each
  of 150,000 rows adds about two seconds and 300 MB. It adds much more if checked pairs take one word
  into thousands of different subjects: 30 seconds for 15,000. `--meeting` adds under a second to
  200,000 rows.

Beside examples, thousands of random sets of lists are checked against a slow model, in every column
of both tables. They have synonyms, abbreviations, cells with several meanings, any mix of three
labels, notes with tabs, blank and comment lines, and lines that have to be skipped. Half of them have
verdicts. Others are run with and without a meeting, and the two glossaries are compared.

Before `--out` replaces a file, the program checks that the file is empty, or has just the columns of
a glossary or a `--left-out` table. It's proved that no file is replaced without that check, but the
check itself is only tested. It doesn't notice if another program changes the file between the check
and the save.
