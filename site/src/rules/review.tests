// The expected figures come from a separate calculation of the same model, in Python.

fn with_stray_at_bottom(lab_age: Int) -> List<Find> {
  midden.trench() + [Find { sample: :stray, lab_age }]
}

test "a stray shell on top fits, and moves nothing" {
  rows = review([Sample.stray.as_found()] + midden.trench(), [])
  expect rows.all(row => row.standing == :fitting and row.shift == 0)
}

test "a stray shell at the bottom strains the layers above it, and makes them later" {
  rows = review(with_stray_at_bottom(910), [])
  expect rows.map(row => row.standing)
    == [:fitting, :strained, :fitting, :strained, :fitting, :strained]
  expect rows.map(row => row.shift) == [0, 28, 55, 80, 104, 0]
}

test "a conflict leaves every sample without a combined estimate" {
  rows = review(with_stray_at_bottom(840), [])
  expect rows.map(row => row.standing)
    == [:clashing, :undated, :undated, :undated, :undated, :clashing]
  expect rows.all(row => row.combined is none)
}

test "a sample that's set aside has no say, and the rest keep their own estimates" {
  rows = review(with_stray_at_bottom(840), [:stray, :pearl])
  :dated(estimates) = midden.date(in_use(midden.trench(), [:pearl])) else panic("a conflict")
  expect rows.filter_map(row => row.combined) == estimates
  expect rows.map(row => row.combined is none) == [false, true, false, false, false, true]
}

test "every sample can be set aside" {
  expect review(midden.trench(), Sample.all).all(row => row.standing == :set_aside)
}
