// The exposed work laid end to end, against the plan, the margin and the deadline.
import icons { Icon }
import ./forecast { Forecast }
import ./track { Track, track_for }
import ./words

pub view Timeline(outlook: Forecast, selected: Size) {
  track = track_for(outlook, selected) else return

  <div class="timeline">
    <div class="track">
      <Margin track={track}/>
      <div class="beyond" style.left="{track.place_of(track.margin_end)}%"></div>
      <Work track={track}/>
      <PlanMarks track={track}/>
      <div class="line" style.left="{track.place_of(track.margin_end)}%"></div>
    </div>
    <Ends track={track}/>
    <PlanInWords track={track}/>
  </div>
}

view Margin(track: Track) {
  (clear_start, clear_end) = track.clear_margin

  <div
    class="margin"
    style.left="{track.place_of(track.margin_start)}%"
    style.width="{track.width_of(track.margin_start, track.margin_end)}%"
  ></div>
  <div
    class="margin-label"
    style.left="{track.place_of(clear_start)}%"
    style.width="{track.width_of(clear_start, clear_end)}%"
  >
    <span>"margin"</span>
  </div>
}

view Work(track: Track) {
  for i, stretch in track.work key i {
    <div
      class="stretch"
      data-kind={stretch.kind}
      style.left="{track.place_of(stretch.start)}%"
      style.width="{track.width_of(stretch.start, stretch.end)}%"
    >
      <span>{stretch.label}</span>
    </div>
  }
}

view PlanMarks(track: Track) {
  for i, pause in track.pauses key i {
    <div
      class="pause"
      style.left="{track.place_of(pause.start)}%"
      style.width="{track.width_of(pause.start, min(pause.end, track.end))}%"
    >
      <span><Icon name={icons.coffee}/></span>
    </div>
  }
  for departure in track.departures key departure.id {
    <div class="departure" style.left="{track.place_of(max(departure.second, track.now))}%">
      <span class="count" aria-hidden="true">"{departure.staying}"</span>
    </div>
  }
}

view Ends(track: Track) {
  <div class="ends" style.width="{track.place_of(track.margin_end)}%">
    <span>"Now {words.clock(track.now)}"</span>
    <b>
      <Icon name={if track.deadline.cause == :rain { icons.cloud_rain } else { icons.sunset }}/>
      {words.clock(track.deadline.second)}
    </b>
  </div>
}

// A mark on the track may have no room for its words.
view PlanInWords(track: Track) {
  if track.pauses.is_empty() and track.departures.is_empty() { return }

  <ul class="marks">
    for i, pause in track.pauses key i {
      <li>
        <Icon name={icons.coffee}/>
        "Break {words.clock(pause.start)} to {words.clock(pause.end)}"
      </li>
    }
    for departure in track.departures key departure.id {
      <li>
        <Icon name={icons.user_minus}/>
        "{words.staying(departure.staying)} from {words.clock(departure.second)}"
      </li>
    }
  </ul>
}
