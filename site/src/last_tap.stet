import icons { Icon }
import ./state
import ./words

// Undo says what it would take back, since a tap in gloves can land anywhere.
pub view LastTap() {
  <div class="last-tap">
    if state.job.diary.last() is some(entry) {
      <p>
        <span class="muted">"{words.when(entry.at, state.now.date)} "</span>
        {words.describe(entry.tap)}
      </p>
      <button on.click={state.take_back(entry)}><Icon name={icons.undo_2}/>"Undo"</button>
    } else {
      <p class="muted">"Tap a section to work on it."</p>
    }
  </div>
}
