// The order of the warnings.
import server/scenarios { run_command, write_file }
import ./machine { header, in_empty_folder, run_on, skipped_in, warnings_in }

// Returns the file or the line that a warning is about, and the two words after it.
fn opening_words(warning: Str) -> Text { warning.words().list()[1..4].join(" ") }

test "the warnings come in one order, whatever the order of the arguments" with scenarios {
  in_empty_folder(() => {
    comment = "# ask\t\"Aino\nor\tEero\"\n"
    write_file("s", comment)
    write_file("a", "fi\tde\taihe\nkorko\n{comment}")
    write_file("b", "fi\tpt\nvero\timposto\nkorko\n")
    write_file("g", header)
    write_file("v", "fi\tpt\tverdict\nvero\timposto\tyes\nvero (\ttaxa\tno\nvero\t\tno\n{comment}")
    write_file("w", "fi\tpt\tverdict\nvero\timposto\tno\nlaki\tlei\tno\nlaki\tlei\t?\n{comment}")
    files: Text = each("--verdicts v --verdicts w a b g", "g b a --verdicts w --verdicts v")

    result = run_command("-f fi -t pt -s s --meeting law {files}")
    expect result.exit_code == 1
    expect warnings_in(result).map(line => opening_words(line)) == [
      "s:1: a quoted",
      "g: passed over,",
      "a: not used,",
      "a: the column",
      "a:3: a quoted",
      "a:2: skipped, as",
      "b:3: skipped, as",
      "v:5: a quoted",
      "w:5: a quoted",
      "v:4: skipped, as",
      "w:4: skipped, as",
      "v:3: skipped, as",
      "w:3: its verdict",
      "v:2: its yes",
      "--meeting: no row",
    ]
  })
}

test "the warnings about files are given even if the run is then refused" with scenarios {
  in_empty_folder(() => {
    write_file("a", "fi\tpt\nvero\timposto\n")
    write_file("s", "\"law\nor\ttax\"\n")
    expect warnings_in(run_command("-f fi -t pt -s s a")) == [run_on("s:1", 2)]

    write_file("v", "fi\tes\tverdict\nvero\timpuesto\t?\n")
    result = run_command("-f fi -t es --verdicts v a")
    expect result.exit_code == 2 and skipped_in(result) == ["v:2"]
  })
}
