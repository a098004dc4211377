// The trenches that tests start from.
import ./midden { Find, Sample }

pub fn with_stray_on_top() -> List<Find> { [Sample.stray.as_found()] + midden.trench() }

pub fn with_stray_at_bottom(lab_age: Int) -> List<Find> {
  midden.trench() + [Find { sample: :stray, lab_age }]
}
