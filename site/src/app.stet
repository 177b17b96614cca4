import widgets/dialog
import widgets/toasts
import ./materials { Materials }
import ./roof_screen { RoofScreen }
import ./state
import ./top_bar { TopBar }

view Page() {
  <main class="app">
    <TopBar></TopBar>
    <RoofScreen key={state.is_sample}/>
    <Materials/>
    <dialog.ConfirmDialog/>
    <toasts.ToastList/>
  </main>
}
