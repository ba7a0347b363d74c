// A quarterly roadmap whose bars get their length from effort and shared team capacity.
import widgets/tooltips { Tooltips }
import ./chart_view { Chart }

view Page() {
  <div class="app">
    <main>
      <Chart/>
    </main>
    <Tooltips/>
  </div>
}
