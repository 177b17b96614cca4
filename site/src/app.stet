import site
import widgets/dialog
import widgets/tabs
import widgets/toasts
import ./bill
import ./bill_screen { BillScreen }
import ./materials { Materials }
import ./pace_screen { PaceScreen }
import ./roof_screen { RoofScreen }
import ./state
import ./top_bar { TopBar }
import ./words

// A roof is often out of reach of a signal.
const config = site.Config { offline: site.Offline { files: ["icon.svg"] } }

// Nothing that's saved, whether or not it can be read, is given up without a yes.
claim before state.start(seen, _) { seen is :nothing or dialog.confirm returned true }

type Screen = roof | pace | repairs

view Page() {
  var screen = Screen.roof

  <main class="app">
    <TopBar>
      <tabs.Tabs
        id="screens"
        aria-label="Screens"
        items={Screen.all}
        selected={@screen}
        on.select={@screen = value}
      >
        view label(tab) { <ScreenLabel screen={tab}/> }
      </tabs.Tabs>
    </TopBar>
    <tabs.Panel id="screens" key={state.is_sample}><Screens shown={@screen}/></tabs.Panel>
    <Materials/>
    <dialog.ConfirmDialog/>
    <toasts.ToastList/>
  </main>
}

view Screens(shown: Screen) {
  // This outlasts a visit to another screen.
  var tapped: Size = state.tally.sections.find_where(section => section.stage.is_open()) else 0

  match shown {
    :roof => <RoofScreen tapped={edit @tapped}/>
    :pace => <PaceScreen/>
    :repairs => <BillScreen/>
  }
}

view ScreenLabel(screen: Screen) {
  match screen {
    :roof => "Roof"
    :pace => "Pace and diary"
    :repairs => {
      "Repairs "
      <span class="badge">{words.money(bill.total(bill_screen.charges))}</span>
    }
  }
}
