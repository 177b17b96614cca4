import locale
import ./diagram { Swatch }
import ./state
import ./words

// Every tap of the job, the newest first.
pub view Diary() {
  live entries = state.job.diary.reversed()

  <section class="box diary">
    <h2>"Diary"</h2>
    if @entries.is_empty() { <p class="muted">"Each tap will be listed here."</p> }
    <ol tabindex="0" aria-label="Taps">
      for i, entry in @entries key i {
        if i == 0 or @entries[i - 1].at.date != entry.at.date {
          <li class="date">{locale.date(entry.at.date)}</li>
        }
        <li>
          <span class="when">{words.clock(entry.at.second)}</span>
          <span class="what">{words.describe(entry.tap)}</span>
          if entry.tap is :section(_, :move_to(stage)) { <Swatch stage={stage}/> }
        </li>
      }
    </ol>
  </section>
}
