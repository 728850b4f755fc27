// Lemmas for brief.stet.
part of brief

import ../magnitudes { Reading }

proof fn one_reading(row: Row, before: Catalog, was: Reading, after: Catalog, now: Reading) {
  require reads_as(row.sitting, before, was) and reads_as(row.sitting, after, now)
  claim was == now or used_a_revised_star(row, before, after)

  a_total_is_unchanged(row.sitting, before, after)
}
