// The cat lover's knitting, which is kept whether or not the kitten is wearing it.
import json { Json }
import ./sweater { Pattern, Sweater }

// `own` is the latest chart that wasn't one of the ready-made patterns.
pub type Knitting { pub readonly chart: Sweater, pub readonly own: Sweater? }
pub Knitting is Json

pub fn Knitting.new(chart: Sweater) -> Knitting {
  Knitting { chart, own: if is_ready_made(chart) { none } else { chart } }
}

pub fn Knitting.lay_out(edit self, chart: Sweater) {
  claim @chart == chart

  // Only drawing by hand replaces what was drawn by hand.
  claim if any pattern: Pattern { chart == pattern.sweater() } {
    @own == old @own
  } else {
    @own == chart
  }

  @chart = chart
  if not is_ready_made(chart) { @own = chart }
}

fn is_ready_made(chart: Sweater) -> Bool { Pattern.all.any(pattern => chart == pattern.sweater()) }
