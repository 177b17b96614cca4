// How times, lengths of time and taps are put on the page.
import locale
import time
import unicode
import ./bill { Usd }
import ./day { Stamp, hour, minute, time_of_day }
import ./roof { letter }
import ./taps { Change, Tap }

// A time that has come is rounded down, as a watch shows it. A break may end after midnight.
pub fn clock(second: Int) -> Text { locale.time(time_of_day(second % (24 * hour))) }

pub fn dated(at: Stamp) -> Text { "{locale.date(at.date, :month_and_day)}, {clock(at.second)}" }

pub fn when(at: Stamp, today: time.Date) -> Text {
  if at.date == today { clock(at.second) } else { dated(at) }
}

// An estimate is rounded up, so that the page never promises a minute that it hasn't got.
pub fn by(second: Int) -> Text {
  rounded = second.ceil_div(minute) * minute
  if rounded >= 24 * hour { "after midnight" } else { "at {clock(rounded)}" }
}

pub fn length(minutes: Int) -> Text {
  (hours, rest) = (minutes / 60, minutes % 60)
  if hours == 0 { "{rest} min" } else if rest == 0 { "{hours} h" } else { "{hours} h {rest} min" }
}

pub fn estimated_length(seconds: Int) -> Text { length(seconds.ceil_div(minute)) }

pub fn staying(workers: Int) -> Text { "{workers} {if workers == 1 { "stays" } else { "stay" }}" }

pub fn money(amount: Usd) -> Text { locale.money(amount, "USD") }

// The letters of the sections that begin a sentence. A bare "I" would read as the page's own voice.
pub fn subject(letters: [Text]) -> Text {
  listed = locale.list(letters)
  if letters.first() == "I" { "Section {listed}" } else { listed }
}

// The crew can chalk this on the board.
pub fn board_mark(section: Size, board: Size) -> Text { "{letter(section)}{board + 1}" }

pub fn describe(tap: Tap) -> Text {
  match tap {
    :crew(0) => "Everyone off the roof"
    :crew(workers) => "{workers} on the roof"
    :section(index, change) => describe_change(index, change)
    :move_board(from, board, to) => "Board {board_mark(from, board)} moved to section {letter(to)}"
  }
}

fn describe_change(index: Size, change: Change) -> Text {
  section = letter(index)
  match change {
    :move_to(:tearing_off) => "Tear-off started on {section}"
    :move_to(stage) => "{subject([section])} {stage.name}"
    :mark_rot(lumber) => "Rotten {unicode.lower(lumber.label)} in {section}"
    :replace_board(board) => "Board {board_mark(index, board)} replaced"
    :add_replaced_board(lumber) => "{lumber.label} billed to {section}"
    :strike_board(board) => "Board {board_mark(index, board)} struck out"
  }
}
