// The notes beside a sample's years in the crab's trench.
import ../rules/review { Row, Standing }

pub view Push(row: Row) {
  if row.push is some(years) {
    <span class="push">
      if years > 0 { "Pushed {years} years later" } else { "Pushed {-years} years earlier" }
    </span>
  }
}

pub view Badge(standing: Standing) {
  match standing {
    :strained => <span class="badge warning">"Strained"</span>
    :clashing => <span class="badge danger">"In conflict"</span>
    :set_aside => <span class="badge">"Set aside"</span>
    :fitting | :undated => {}
  }
}
