// Lays out the findings for a person to read.
import unicode
import ./doubts { Question }
import ./links { WeakImport }
import ./places
import ./project { Project }
import ./sweep { Batch, Findings }

pub fn render(project: Project, findings: Findings) -> Text {
  var text = ""
  for at, batch in findings.batches {
    text.add("Batch {at + 1}: {batch.line_count.with_noun("line")}\n")
    text.add(section(batch_rows(project, batch)))
  }

  if not findings.uncertain.is_empty() {
    text.add("Uncertain, and so in no batch:\n")
    text.add(section(findings.uncertain.map(it => row(project, it.item) + [it.reason])))
  }

  text + summary(findings)
}

pub fn render_questions(project: Project, questions: [Question]) -> Text {
  if questions.is_empty() { return "Nothing to answer.\n" }

  rows = questions.map(it => question_row(project, it))
  "Lookups to answer:\n{section(rows)}{questions.size.with_commas()} to answer.\n"
}

fn question_row(project: Project, question: Question) -> List<Text> {
  noun = if question.lines.size == 1 { "line" } else { "lines" }
  numbers = question.lines.map(line => "{line}").join(", ")
  [
    places.place_of(project, question.place),
    "{noun} {numbers}",
    "keeps {question.keeps.with_commas()}",
  ]
}

fn section(rows: [List<Text>]) -> Text {
  unicode.format_table(rows, []).lines().map(line => "  {line}\n").join("") + "\n"
}

data PlacedRow { file: Size, line: Size, cells: List<Text> }

fn batch_rows(project: Project, batch: Batch) -> List<List<Text>> {
  var rows = batch.items.map(at => {
    item = project.items[at]
    PlacedRow { file: item.file, line: item.definition.first_line, cells: row(project, at) }
  })

  for weak in batch.imports {
    rows.push(PlacedRow { file: weak.file, line: weak.line, cells: import_row(project, weak) })
  }

  // The sort is stable, so the names on one line stay as they're written.
  rows.sort_by(it => (it.file, it.line))
  rows.map(it => it.cells)
}

fn import_row(project: Project, weak: WeakImport) -> List<Text> {
  renaming = if weak.name.new_name is some(name) { " as {name}" } else { "" }
  ["{project.files[weak.file].path}:{weak.line}", "import {weak.name.member}{renaming}"]
}

fn row(project: Project, at: Size) -> List<Text> {
  item = project.items[at]
  path = project.files[item.file].path
  definition = item.definition
  if definition.kind == :file { return [path, "whole file"] }

  first = definition.first_line
  last = first + definition.line_count - 1
  place = if last == first { "{path}:{first}" } else { "{path}:{first}-{last}" }
  [place, "{definition.kind.word} {definition.title}"]
}

fn summary(findings: Findings) -> Text {
  count = findings.uncertain.size
  uncertain = if count == 0 { "" } else { " {count.with_commas()} uncertain." }
  if findings.batches.is_empty() { return "Nothing is known to be dead.{uncertain}\n" }

  items = findings.batches.sum(batch => batch.items.size)
  batches = findings.batches.size.with_noun("batch", "batches")
  lines = findings.batches.sum(batch => batch.line_count).with_noun("line")
  "{items.with_commas()} dead in {batches}, {lines} to remove.{uncertain}\n"
}
