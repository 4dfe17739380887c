// The chart that's being knitted. It's kept in the browser, and is the same in every tab.
import storage
import ./home
import ./rules/knitting { Knitting }
import ./rules/sweater { Pattern, Stitch, Sweater }

live saved = storage.slot<Knitting?>("knitting", none)

pub live knitting = @saved.value else Knitting(home.last_saved_sweater else Pattern.heart.sweater())

pub fn knit(chart: Sweater) { change_chart(it => it = copy chart) }

pub fn knit_stitches(stitches: [Stitch], is_open: Bool) {
  change_chart(it => for stitch in stitches { it.is_open[stitch] = is_open })
}

// It starts from the newest chart, which this tab may have missed.
fn change_chart(change: pure fn(edit Sweater)) {
  shown = copy @knitting
  @saved.change(it => {
    var newest = it else shown
    var chart = copy newest.chart
    change(edit chart)
    newest.lay_out(chart)
    it = newest
  })
}

// Until the knitting is first saved, the sweater that she has on is the only copy of its chart.
pub fn save_if_unsaved() {
  if @saved.value is not none { return }
  shown = copy @knitting
  @saved.change(it => if it is none { it = shown })
}
