// The verdict, large enough to read from a ladder.
import icons { Icon }
import ./advice { Tone, advise }
import ./state

pub view Banner(children: view()) {
  live advice = advise(state.outlook)

  <section class="banner" data-tone={@advice.tone} aria-label="Advice">
    <h2 aria-live="polite"><ToneIcon tone={@advice.tone}/>{@advice.headline}</h2>
    <div class="reasons">
      <p>{@advice.detail}</p>
      if state.verdict is :no_deadline | :no_crew or state.outlook.back_at is not none {
        <button class="jump" on.click={Window.scroll_into_view("conditions")}>
          "Go to the crew and the deadline"
        </button>
      }
      children()
    </div>
  </section>
}

view ToneIcon(tone: Tone) {
  match tone {
    :go => <Icon name={icons.hammer}/>
    :hold => <Icon name={icons.hand}/>
    :warn => <Icon name={icons.triangle_alert}/>
    :danger => <Icon name={icons.cloud_rain}/>
    :dry => <Icon name={icons.umbrella}/>
    :idle => <Icon name={icons.clock}/>
  }
}
