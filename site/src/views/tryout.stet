// The trial: the chart that the student's limits would give, from the flashes that are judged.
import ../desk
import ../report
import ../wording
import ./chart { Chart, ChartKey }

pub view Tryout() {
  found = desk.tried
  is_over = desk.mirrors is not none
  miss = report.average_miss(report.measured(found.nights))

  <section class="trial" aria-label="Trial">
    <hgroup>
      <h2>"What these limits would give " <span class="badge warning">"Trial"</span></h2>
      <p>"It uses the judged flashes that pass, whatever their verdicts, and changes nothing."</p>
    </hgroup>
    <dl class="counts" aria-live="polite" aria-atomic="true">
      <div><dt>"Flashes that pass"</dt><dd>"{found.passing} of {found.judged}"</dd></div>
      <div><dt>"Bad rings that pass"</dt><dd>"{found.bad_passing}"</dd></div>
      <div><dt>"Good rings that fail"</dt><dd>"{found.good_failing}"</dd></div>
      if is_over {
        <div><dt>"Trial's average miss"</dt><dd>{wording.miss(miss)}</dd></div>
      }
    </dl>
    <Chart nights={found.nights} favored={none} is_trial={true}/>
    <ChartKey shows_truth={is_over} is_trial={true}/>
  </section>
}
