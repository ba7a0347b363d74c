// A quarterly roadmap whose bars get their length from effort and shared team capacity.
import widgets/toasts { ToastList }
import widgets/tooltips { Tooltips }
import ./chart_view { Chart }
import ./report_view { Headline, ReportPanel }

view Page() {
  <div class="app">
    <main>
      <hgroup><Headline/></hgroup>
      <Chart/>
      <ReportPanel/>
    </main>
    <Tooltips/>
    <ToastList/>
  </div>
}
