// Where things are on the screen, for other tests. It shares no numbers with the code that draws.

pub table Row   | at: Size {
  title         | 0
  fowler        | 1
  sums          | 20
  message       | 21
  keys          | 23
  list_heading  | 1
  list_question | 22
}

pub fn line_at(screen: Str, row: Row) -> Str { screen.lines()[row.at] }

// The net is drawn between the fowler and the sums.
pub const board_top = Row.fowler.at + 1
pub const board_end = Row.sums.at

const list_top = 3

// Returns the list's rows, with one space between words.
pub fn list_rows(screen: Str) -> List<Text> {
  screen.lines()[list_top..Row.list_question.at].map(line => line.words().list().join(" "))
}

// Returns the net's name and its best, without the flock.
pub fn title(screen: Str) -> Str { line_at(screen, :title).cut_text("freed").0.trim() }

pub fn time_left(screen: Str) -> Int? {
  (try line_at(screen, :fowler).cut_text(" time ").1).to_int()
}

pub fn message(screen: Str) -> Str { line_at(screen, :message).trim() }
