// The "Round to tens" switch. It's one setting, however many passages show it.
import ../rules/calibration { Estimate }

pub var is_on = false

pub view Switch(...input) {
  <label class="tens">
    <input type="checkbox" role="switch" checked={edit @is_on} .../>
    "Round to tens"
  </label>
}

// Without this, a year that's left exact would look like a mistake.
pub view ExactNote(written: Estimate) {
  if @is_on and written.periods.any(period => period.first % 10 != 0 or period.last % 10 != 0) {
    <p class="hint">"Years beside a narrow gap stay exact, since rounding would close it."</p>
  }
}
