# Interpreter Glossary Bridge

Makes a meeting glossary for a language pair out of colleagues' term lists that only pass through
other languages, such as Finnish to Portuguese by way of English and French. It keeps the meanings
of a shared word apart, marks how sure each pair is, and cites the lines behind it.

## Running it

    stet build -o tmp/glossary-bridge
    cd examples
    ../tmp/glossary-bridge --from fi --to pt --aligned *.tsv

prints

    fi                           pt                          status     subject  concept  evidence
    esittelijä                   relator                     direct              1        fi-pt.tsv:2
    esittelijä                   responsável pelo relatório  tentative           2        fi-en.tsv:8 + pt-en.tsv:6 via en: rapporteur
    Euroopan keskuspankki (EKP)  BCE                         tentative  finance  3        fi-en.tsv:3 + pt-en.tsv:2 via en: ECB
    lakiesitys                   proposta de lei             tentative  law      4        fi-en.tsv:6 + pt-en.tsv:5 via en: bill
    lasku                        fatura                      tentative  trade    5        fi-en.tsv:7 + pt-en.tsv:5 via en: bill
    pankki                       banco (m)                   confirmed           6        fi-en.tsv:4 + pt-en.tsv:3 via en: bank | fi-fr.tsv:2 + fr-pt.tsv:2 via fr: banque
    ranta                        margem (f)                  confirmed           7        fi-en.tsv:5 + pt-en.tsv:4 via en: bank | fi-fr.tsv:3 + fr-pt.tsv:3 via fr: rive

English "bank" alone would also lead from *pankki* to *margem*. The route through French shows that
those are different meanings, so that pair is left out.

| Status | Meaning |
|-|-|
| direct | One line of a list gives the pair. |
| confirmed | Routes through two different languages agree on it. |
| tentative | It has routes through only one language. Check it before you use it. |

Rows that have the same concept number are one meaning.

| Option | What it does |
|-|-|
| `--from`, `--to` | The two languages. Use a code such as `fi`, or an EU language's name. |
| `--out FILE` | Saves the result. It replaces an earlier glossary, but no other file. |
| `--aligned` | Lines the columns up for reading. Otherwise they're separated by tabs. |
| `--left-out` | Lists the terms with no translation and the joins that were refused, with reasons. |
| `--subjects FILE` | Says which labels mean the same. Each line has one subject's names, with tabs between them, such as `finance`, `fin.` and `rahoitus`. |

It exits with 0 if all went well, 1 if it wrote the glossary but had to skip lines (it names each),
2 if it can't use the request or a file, and 3 if it couldn't write.

## The lists

A list is a tab-separated file in UTF-8 or UTF-16. Its first line names the languages of the first
two columns, in either order. A `subject` column may follow, and a `note` column, which is ignored.
Blank lines and comments that start with `#` are fine.

| A cell may have | Written as |
|-|-|
| synonyms | `bank; lender`, `bank / lender` or `bank \| lender` |
| an abbreviation | `European Central Bank (ECB)`, `ECB (European Central Bank)`, `European Central Bank; ECB` or `arvonlisävero (abbr. alv)` |
| subject notes | `bank [finance]`, `bank (finance)` or `duty [tax, law]` |
| several meanings | `banco [finance]; margem [geography]` |
| a grammar mark | `banco (m)` |

NOTES.md has the finer rules, and the questions that the spec leaves open.

## What's proved, and what's tested

These are proved, for entries as they were read:
- No two entries with conflicting labels are ever in one pair or one concept. Labeled entries that
  have no subject in common always conflict.
- A term's direct translations come before its inferred ones, and confirmed before tentative.
- Every pair cites at least one line or route. Each leads from the pair's source term to its target
  term, and a route's two entries share a word in one language.
- A pair is direct exactly when it cites a direct line. Otherwise it's confirmed exactly when it
  cites routes through two different languages.

These are only tested:
- Reading files, unpacking cells and counting lines, by examples and generated input.
- That no route is missed, which pairs are left out, how concepts are formed and numbered, and what
  the written tables say. Beside examples, random lists are checked against a slow model.
- That a crash or a full disk leaves the old glossary or the new one, by simulation.
- Size. Four lists of 50,000 lines each take about two seconds and 600 MB.

That `--out` would replace nothing but an earlier glossary or an empty file is checked on every run,
by that file's first line.
