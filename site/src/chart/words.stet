// Puts a bead chart into words.
import ../rules/enamel { Enamel, hex_code }
import ./beads { Chart, Row, Run }

pub fn letter_name(letter: Int) -> Text { "{Char(u8(letter) + 'A')}" }

pub fn summary(chart: Chart) -> Text {
  "{chart.totals.sum().with_commas()} beads in {chart.rows.size} rows, for {stitch(chart)}"
}

fn stitch(chart: Chart) -> Str {
  if chart.lattice is :square { "loom or square stitch" } else { "brick stitch" }
}

pub fn in_words(chart: Chart, enamel: Enamel) -> Text {
  var lines: List<Text> = ["Medallion of toppling sand", summary(chart), ""]
  for letter in chart.letters_in_use() {
    color = hex_code(enamel.color(chart.lattice, letter))
    lines.push("{letter_name(letter)}  {color}  {chart.totals[letter].with_noun("bead", "beads")}")
  }

  lines.push(
    "\nRead each row from left to right. Its indent is in beads, from the chart's left side.\n"
  )
  for i, row in chart.rows {
    lines.push("Row {i + 1}, indent {indent_in_words(row)}: {row.runs.map(run_in_words).join(" ")}")
  }

  lines.join("\n") + "\n"
}

fn indent_in_words(row: Row) -> Text {
  if row.indent % 2 == 0 { "{row.indent / 2}" } else { "{row.indent / 2}.5" }
}

fn run_in_words(run: Run) -> Text {
  if run.letter is some(letter) {
    "{run.length}{letter_name(letter)}"
  } else {
    "(skip {run.length})"
  }
}
