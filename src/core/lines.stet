// The lines of an export.

import csv
import ./outcomes { counts_for }
import ./question { Question, Slug, Wording }
import ./response { Answer }

pub const header: List<Text> = [
  "response", "question", "same_since", "status", "version", "prompt", "choice", "label",
  "counted_as", "text",
]

pub data Pick { choice: Slug, label: Text, counted_as: Slug }

// `wording` is what the respondent saw, and `latest` is the question in the last revision that had
// its meaning.
pub fn picks(answer: Answer, wording: Wording, latest: Question) -> List<Pick> {
  // An answer's lines count it for just the choices that the summary does.
  claim if every id in answer.choices {
    any choice in wording.choices { choice.id == id }
  } {
    every choice: Slug {
      (any pick in result { pick.counted_as == choice }) == counts_for(answer, latest, choice)
    }
  }

  wording.choices.filter(choice => answer.choices.has(choice.id)).map(choice => {
    Pick { choice: choice.id, label: choice.label, counted_as: latest.successor_of(choice.id) }
  })
}

// `csv.Writer.for_people` isn't used, since it also puts marks inside what people wrote.
pub type Sheet { writer: csv.Writer = csv.Writer.for_programs(',') }

pub fn Sheet.new() -> Sheet { Sheet {} }

// Returns the lines that were added since the last call.
pub fn Sheet.take_text(edit self) -> Text { @writer.take_text() }

// The cells that are left out at its end are empty.
pub fn Sheet.add_line(edit self, cells: [Str]) {
  for cell in cells {
    if could_run(cell) { @writer.write_cell("'{cell}") } else { @writer.write_cell(cell) }
  }

  for _ in cells.size..header.size { @writer.write_cell("") }
  @writer.end_row()
}

// Some spreadsheets take the full-width signs too, or skip a tab or a line ending before one.
fn could_run(cell: Str) -> Bool {
  cell.chars.first() is some('=' | '+' | '-' | '@' | '＝' | '＋' | '－' | '＠' | '\t' | '\r' | '\n')
}
