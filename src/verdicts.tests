import ./samples

fn file_of(text: Str) -> VerdictFile {
  samples.read_verdicts(text, samples.read_subjects("trade\tkauppa"))
}

// Shows the last reading of each verdict's terms, and the first of its subjects.
fn shown(text: Str) -> Text {
  file = file_of(text) catch _ { return "refused" }
  lines = file.verdicts.map(verdict => {
    pair = [verdict.source, verdict.target].map(all => all[all.size - 1].key).join("=")
    "{verdict.citation} {verdict.answer} {pair}"
      + verdict.subjects[0].map(name => " #{name}").join("")
  })

  skipped = file.warnings.map(warning => {
    if warning is :skipped(line) {
      "{line.citation} {line.problem.name}"
    } else {
      warning.message()
    }
  })

  (lines + skipped).join(" | ")
}

// The header
test shown {
  "fi\tpt\tverdict\nvero\ttaxa\tno" => "v:2 no vero=taxa"
  "# May\nVerdict\tPortuguês\tx y\tFIN\nYES\ttaxa\t\tvero" => "v:3 yes vero=taxa"
  "fi\tpt\tpt (old)\tverdict\nvero\ttaxa\timposto\tno" => "v:2 no vero=taxa"
  "fi\tpt\tverdict\tverdict\nvero\ttaxa\t\tno" => "v:2 no vero=taxa"
  "Domain\tfi\tpt\tverdict\nlaw\tvero\ttaxa\tno" => "v:2 no vero=taxa #law"
  "fi\tpt\tverdict"                 => ""
  "fi\tpt\tsubject"                 => "refused"
  "fi\tes\tverdict"                 => "refused"
  "en\tpt\tverdict"                 => "refused"
  ""                                => "refused"
}

fn line(text: Str) -> Text { shown("fi\tpt\tsubject\tverdict\tevidence\n{text}") }

// Lines that are read
test line {
  "vero\ttaxa\tKauppa; law\t No\u{a0}"  => "v:2 no vero=taxa #law #trade"
  "vero [tax]\ttaxa (f)\tlaw\tyes"      => "v:2 yes vero=taxa #law #tax"
  "vero (alv)\ttaxa (kauppa)\t\tyes"    => "v:2 yes vero=taxa"
  "'-vapaa\t's-Gravenhage\t\tyes"       => "v:2 yes -vapaa='s-gravenhage"
  "vero\ttaxa\t\tno\t\u{1b}(\task Anna" => "v:2 no vero=taxa"
}

// Lines that say nothing
test line {
  "vero\ttaxa"            => ""
  "vero (\t\t\"\t \tnote" => ""
  "# vero\ttaxa\t\tmaybe" => ""
}

// Lines that are skipped
test line {
  "vero\ttaxa\t\tmaybe"    => "v:2 unknown_verdict"
  "vero\ttaxa\t\t\""       => "v:2 unknown_verdict"
  "vero\t\t\tyes"          => "v:2 verdict_without_term"
  "-\ttaxa\t\tno"          => "v:2 verdict_without_term"
  "vero\t\"\t\tno"         => "v:2 ditto_mark"
  "vero\ttaxa\t-\"-\tyes"  => "v:2 ditto_mark"
  "vero\u{1b}\ttaxa\t\tno" => "v:2 control_character"
}

// A tab in a term or a subject, which may have taken the verdict with it
test line {
  "\"ve\tro\"\ttaxa\t\tno"        => "v:2 quoted_tab"
  "vero\t\"taxa\t\tno\""          => "v:2 quoted_tab"
  "vero\ttaxa\t\"law\tno\tAino\"" => "v:2 quoted_tab"
}

test "a ditto mark skips a verdict wherever a subject could stand" {
  cells = samples.each_with_subject(samples.each_ditto_mark())
  expect line("{cells}\t{each("yes", "no")}") == "v:2 ditto_mark"
  expect line(cells) == ""
}

test "a sign that isn't a ditto mark doesn't skip a verdict" {
  expect line("{samples.each_with_subject(samples.each_other_sign())}\tno").starts_with("v:2 no ")
}
