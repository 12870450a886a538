// The provider replaces the scale in the Python module, so no test may count on its figures. A test
// either works its credits out from `Legacy.scale()`, or has `ExampleScale` price them.
import ./legacy { Band, Downtime, Legacy, Shillings }

// This shares no code with the Python module.
pub fn credit_by(bands: [Band], fee: Shillings, minutes: Int) -> Int {
  band = bands.filter(each => each.minutes <= minutes).max_by(each => each.minutes) else return 0
  (exact, shilling) = (i128(fee) * band.percent, i128(100) * band.divisor)
  Int(exact / shilling + if 2 * (exact % shilling) >= shilling { 1 } else { 0 })
}

// The scale that the tickets' examples were written for. Python still adds up the old minutes.
pub data ExampleScale {}

pub ExampleScale is Legacy {
  forward downtime_minutes

  fn scale(self) -> List<Band> {
    [(1, 5), (4, 10), (12, 20), (24, 30), (48, 50), (72, 100)].map(((hours, percent)) => {
      Band { minutes: hours * 60, percent }
    })
  }

  fn credit_shillings(self, downtimes: [Downtime]) -> List<Int> {
    downtimes.map(downtime => credit_by(@scale(), downtime.monthly_fee, downtime.minutes))
  }
}
