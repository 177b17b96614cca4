// Puts the verdict into a foreman's words.
import locale
import ./day { minute }
import ./deadline { Deadline }
import ./forecast { Forecast }
import ./roof { letter }
import ./shift_rules { done_by }
import ./spare_boards { spare_boards }
import ./stage { Stage }
import ./words

pub type Tone = go | hold | warn | danger | dry | idle

pub data Advice { tone: Tone, headline: Text, detail: Text }

pub fn advise(outlook: Forecast) -> Advice {
  // The banner is green only for a section that fits, and it names that section.
  claim (result.tone == :go) == (outlook.verdict() is :open(_))
  claim if outlook.verdict() is :open(index) { result.headline == "Open {letter(index)} next" }

  // It warns whenever open work can't be covered with the margin, or can't be judged.
  claim if outlook.exposed > 0 and result.tone is not :warn | :danger | :dry {
    outlook.deadline is some(end)
      and outlook.exposed <= done_by(outlook.shift, end.second - outlook.margin)
  }

  claim (result.tone == :dry)
    == every prospect in outlook.sections { prospect.need.stage is :waterproofed | :shingled }

  (tone, headline, detail) = match outlook.verdict() {
    :watertight => (Tone.dry, "The whole roof is watertight", shingling_left(outlook))
    :no_deadline => (
      unsure(outlook),
      "Set a deadline",
      "{open_now(outlook)} Enter quitting time, or when the rain is due.",
    )
    :no_crew => (
      unsure(outlook),
      "Nobody is on the roof",
      "{open_now(outlook)} Count the crew in when it goes up.",
    )
    :late => (Tone.danger, "Get the tarps out", "{covered(outlook)} {reinforcements(outlook)}")
    :tight => (
      Tone.warn,
      "Cutting it close",
      "{covered(outlook)} That's inside your margin, so open nothing more.",
    )
    :work_through => (
      Tone.warn,
      "Work through the break",
      "{covered(outlook)} With no more break, that would be {when_done(outlook, outlook.finish_unbroken())}.",
    )
    :on_break(until) => (
      Tone.idle,
      "On break until {words.clock(until)}",
      "{covered(outlook)} Count the crew in when it goes up.",
    )
    :hold => (Tone.hold, "Don't open any more", "{covered(outlook)} {why_hold(outlook)}")
    :open(index) => (Tone.go, "Open {letter(index)} next", opening(outlook, index))
  }

  Advice { tone, headline, detail }
}

// An open roof that can't be judged is itself a warning.
fn unsure(outlook: Forecast) -> Tone {
  if outlook.exposed > 0 { :warn } else { :idle }
}

fn open_now(outlook: Forecast) -> Text {
  open = letters(outlook, stage => stage.is_open())
  if open.is_empty() { return "Nothing is open." }
  "{words.subject(open)} {if open.size == 1 { "is" } else { "are" }} open."
}

fn covered(outlook: Forecast) -> Text {
  open = letters(outlook, stage => stage.is_open())
  if open.is_empty() { return "Nothing is open." }
  proviso = if outlook.back_at is none { "" } else { ", if the same crew returns on time" }
  "{words.subject(open)} should be covered {when_done(outlook, outlook.finish(outlook.exposed))}{proviso}."
}

fn opening(outlook: Forecast, index: Size) -> Text {
  sections = words.subject(letters(outlook, stage => stage.is_open()) + [letter(index)])
  work = outlook.exposed_with(index)
  room = match spare_boards(outlook, work) {
    0 => "One more rotten board could cut into your margin."
    boards => "There's time for {boards.with_noun("more rotten board", "more rotten boards")}."
  }

  "{sections} would be covered {when_done(outlook, outlook.finish(work))}. {room}"
}

fn when_done(outlook: Forecast, done_at: Int?) -> Text {
  finish = done_at else panic("this verdict needs a crew")
  deadline = deadline_of(outlook)
  spare = deadline.second / minute - finish.ceil_div(minute)
  gap = if spare == 0 {
    "right at"
  } else {
    "{words.length(spare.abs())} {if spare > 0 { "before" } else { "after" }}"
  }

  "{words.by(finish)}, {gap} {deadline.cause.label}"
}

fn reinforcements(outlook: Forecast) -> Text {
  crew = outlook.crew_needed() else return "It's too late for more hands to help."
  proviso = if outlook.has_plan { ", if they all stay and take no break" } else { "" }
  "It would take a crew of {crew} to make it{proviso}."
}

fn why_hold(outlook: Forecast) -> Text {
  deadline = deadline_of(outlook)
  if outlook.now >= deadline.second {
    return match deadline.cause {
      :rain =>
        "The rain was due at {words.clock(deadline.second)}. If it's holding off, change the time."
      :quitting => "It's quitting time."
    }
  }

  if letters(outlook, stage => stage == :old_roof).is_empty() {
    return "That's the last of the tear-off."
  }

  bare = letters(outlook, stage => stage == :waterproofed)
  if outlook.exposed > 0 or bare.is_empty() { return "No other section fits." }
  "No other section fits, so shingle {locale.list(bare)}."
}

fn shingling_left(outlook: Forecast) -> Text {
  bare = letters(outlook, stage => stage == :waterproofed)
  if bare.is_empty() {
    return "Every section is shingled. All that's left is the bill."
  }

  "Let it rain. All that's left is to shingle {locale.list(bare)}."
}

fn deadline_of(outlook: Forecast) -> Deadline {
  outlook.deadline else panic("this verdict needs a deadline")
}

fn letters(outlook: Forecast, is_wanted: fn(Stage) -> Bool) -> List<Text> {
  var found = List<Text>()
  for i, prospect in outlook.sections {
    if is_wanted(prospect.need.stage) { found.push(letter(i)) }
  }

  found
}
