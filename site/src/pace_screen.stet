// What the page has learned about today's pace, beside the taps that it learned from.
import fields
import locale
import extra/data_table
import ./day { minute }
import ./diary { Diary }
import ./pace { Chore, square, total_timing }
import ./state

type UsualMinutes = Int where 1 <= it <= 1000, "Give a whole number of minutes, from 1 to 1,000."

data Line { chore: Chore, today: Int, usual: Int, timed: Size }
pub Line is fields.Fields

pub view PaceScreen() {
  live passed_over = state.tally.too_fast_count()

  <div class="two-panes">
    <section class="box">
      <hgroup>
        <h2>"Today's pace"</h2>
        <p>"The minutes that one worker takes for a square (100 sq ft), or for a board."</p>
      </hgroup>
      if state.is_sample {
        <p class="sample-note">
          "Usual paces that you set on the sample don't go on to a real job."
        </p>
      }
      <PaceTable/>
      if @passed_over > 0 {
        <p class="alert warning">
          "Left out: {@passed_over.with_noun("step", "steps")} that took under a third of the usual time. If the crew really is that fast, lower its usual pace."
        </p>
      }
      <ul class="muted">
        <li>
          "Each day starts at the usual pace. A slow step counts at once, and a fast one by degrees."
        </li>
        <li>
          "Slow boards count as each is tapped Replace. Boards that are worked on side by side look slow until all are tapped."
        </li>
        <li>
          "Everyone on the roof is taken to be spread evenly over the open sections, and to be shingling when none is open. Tap Break when they stop."
        </li>
        <li>
          "The taps can't tell who worked where, so steps done while another section was open never make the pace faster than it would be without them, and a repair or waterproofing among them gets at most the crew's time since any section last finished a step."
        </li>
        <li>
          "A section is watertight once it's waterproofed, so shingling doesn't affect the advice."
        </li>
      </ul>
    </section>
    <Diary/>
  </div>
}

view PaceTable() {
  live lines = Chore.all.map(chore => Line {
    chore,
    today: state.outlook.paces.of(chore),
    usual: state.job.usual.of(chore),
    timed: total_timing(state.tally.evidence(), chore, state.job.usual).amount,
  })

  live columns = [
    data_table.column("chore", "Work", sortable: false),
    data_table.column("today", "Today", sortable: false),
    data_table.column("timed", "Timed on", sortable: false),
    data_table.column("usual", "Usual", sortable: false),
  ]
  live table = data_table.table(@lines, line => line.chore.name, @columns)

  <data_table.Table table={@table} label="Paces">
    view cell(line, field) {
      match field {
        "chore" => "{line.chore.label}"
        "today" => <Today line={line}/>
        "timed" => "{timed_on(line)}"
        else => <UsualField chore={line.chore} minutes={UsualMinutes.of(line.usual / minute)}/>
      }
    }
  </data_table.Table>
}

view Today(line: Line) {
  percent = (F64(line.today - line.usual) * 100.0 / F64(line.usual)).round()

  <span class="today">
    <b>"{locale.number(F64(line.today) / F64(minute), decimals: 1)} min "</b>
    if percent > 0.0 {
      <span class="badge warning">"{percent.to_fixed(0)}% longer"</span>
    }
    if percent < 0.0 {
      <span class="badge success">"{percent.abs().to_fixed(0)}% less"</span>
    }
  </span>
}

fn timed_on(line: Line) -> Text {
  if line.timed == 0 { return "Not yet" }
  if line.chore == :board { return line.timed.with_noun("board", "boards") }
  "{locale.number(F64(line.timed) / F64(square), decimals: 1)} squares"
}

view UsualField(chore: Chore, minutes: UsualMinutes?) {
  <input
    inputmode="numeric"
    aria-label="Usual minutes for {chore.label}"
    value={minutes}
    on.change={if value is some(usual) { state.set_usual(chore, usual * minute) }}
  />
}
