import ./diagram { Diagram }
import ./materials { Materials }
import ./state

view Page() {
  var selected: Size? = none

  <main class="app">
    <h1>{state.job.title}</h1>
    <Diagram selected={@selected} on.select={@selected = value}/>
    <Materials/>
  </main>
}
