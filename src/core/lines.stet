// The lines of an export.

import csv
import ./outcomes { Outcome, counts_for }
import ./question { Question, Slug, Wording }
import ./response { Answer }

// Its fields are the export's columns. Those that are left out are empty.
pub data Line is csv.Csv {
  response: Int,
  question: Cell,
  same_since: Int,
  status: Status,
  version: Int? = none,
  prompt: Cell? = none,
  choice: Cell? = none,
  label: Cell? = none,
  counted_as: Cell? = none,
  text: Cell? = none,
}

pub type Status = answered | passed | skipped

pub table status_of(outcome: Outcome) -> Status {
  :answered(_) => :answered
  :passed      => :passed
  :skipped     => :skipped
}

// Someone's words, as `cell` has made them safe for a spreadsheet.
pub type Cell = distinct Text

pub fn cell(words: Str) -> Cell {
  Cell(if could_run(words) { "'{words}" } else { copy words })
}

// Some spreadsheets take the full-width signs too, or skip a tab or a line ending before one.
fn could_run(words: Str) -> Bool {
  words.chars.first()
    is some('=' | '+' | '-' | '@' | '＝' | '＋' | '－' | '＠' | '\t' | '\r' | '\n')
}

pub data Pick { choice: Slug, label: Text, counted_as: Slug }

// `wording` is what the respondent saw, and `latest` is the question in the last revision that had
// its meaning.
pub fn picks(answer: Answer, wording: Wording, latest: Question) -> List<Pick> {
  // An answer's lines count it for just the choices that the summary does.
  claim if every id in answer.choices {
    any choice in wording.choices { choice.id == id }
  } {
    every choice: Slug {
      (any pick in result { pick.counted_as == choice }) == counts_for(answer, latest, choice)
    }
  }

  wording.choices.filter(choice => answer.choices.has(choice.id)).map(choice => {
    Pick { choice: choice.id, label: choice.label, counted_as: latest.successor_of(choice.id) }
  })
}

pub type LineWriter { writer: csv.Writer }

// It begins with the header. `csv.Writer.for_people` isn't used, since that also puts marks inside
// what people wrote.
pub fn LineWriter.new() -> LineWriter {
  var writer = csv.Writer.for_programs(',')
  writer.write_header<Line>()
  LineWriter { writer }
}

pub fn LineWriter.add(edit self, line: Line) {
  @writer.write_record(line) catch _ { panic("the header has each of a line's columns") }
}

// Returns what has been written since the last call.
pub fn LineWriter.take_text(edit self) -> Text { @writer.take_text() }
