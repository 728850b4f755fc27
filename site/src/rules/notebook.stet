// All that a coordinator has entered. Everything else on the page is worked out from this.
import json { Json }
import ./magnitudes { Magnitude }

pub type WindowMinutes = Int where 0 <= it <= 720, "Enter from 0 to 720 minutes."
pub type Tolerance = Magnitude where 0.1 <= it <= 9, "Enter from 0.1 to 9 magnitudes."

pub data Notebook {
  notes: Text,
  charts: Text,
  window_minutes: WindowMinutes = 15,
  tolerance: Tolerance = 0.5,
}

pub Notebook is Json { is_saved = true }
