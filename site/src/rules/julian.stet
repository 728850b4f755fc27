// Julian dates count days from noon, in Universal Time. Four places is about nine seconds.
import ./magnitudes { nearest }

pub type JulianDate = Decimal(4)

const unix_epoch: JulianDate = 2_440_587.5
const ms_per_unit = 8_640

// The almanacs define it by noon on 1 January 2000, which is 2,451,545 exactly. A half rounds up.
pub spec fn is_julian_date_of(date: JulianDate, moment: Moment) -> Bool {
  ms_since_2000 = moment.ms() - 946_728_000_000
  -8_640 / 2 < (date.units - 2_451_545 * 10_000) * 8_640 - ms_since_2000 <= 8_640 / 2
}

pub fn julian_date(moment: Moment) -> JulianDate {
  claim is_julian_date_of(result, moment)

  unix_epoch + JulianDate.units(nearest(moment.ms(), ms_per_unit))
}
