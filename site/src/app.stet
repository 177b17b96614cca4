import widgets/dialog
import widgets/toasts
import ./materials { Materials }
import ./roof_screen { RoofScreen }
import ./state

view Page() {
  <main class="app">
    <h1>{state.job.title}</h1>
    <RoofScreen/>
    <Materials/>
    <dialog.ConfirmDialog/>
    <toasts.ToastList/>
  </main>
}
