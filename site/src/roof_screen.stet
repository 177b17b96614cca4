// The screen that stays open all day.
import ./banner { Banner }
import ./conditions { Conditions }
import ./diagram { Diagram }
import ./last_tap { LastTap }
import ./panel { Panel }
import ./reminders { Reminders }
import ./second_tap
import ./state
import ./timeline { Timeline }

pub view RoofScreen(edit tapped: Size) {
  // The roof can lose sections when it's measured again.
  live selected = if @tapped < state.tally.sections.size { @tapped } else { 0 }

  action select(index: Size) {
    restart if running

    @tapped = index
    second_tap.hold_spot()

    // Scrolling at once would bring a stage's button under a double tap that strays from that spot.
    await sleep(400ms)
    if Window.matches_media("(width < 56rem)") { Window.scroll_into_view("panel") }
  }

  <div class="roof-screen">
    <Banner><Timeline outlook={state.outlook} selected={@selected}/><Reminders/></Banner>
    <div class="roof-layout">
      <Diagram selected={@selected} on.select={select(value)}/>
      <LastTap/>
    </div>
    <Panel index={@selected} key={@selected}/>
    <Conditions/>
  </div>
}
