test "only what came from the sea is corrected" {
  expect Sample.clam.as_found().corrected() == Measurement { age: 560, error: 28 }
  expect Sample.charcoal.as_found().corrected() == Measurement { age: 720, error: 20 }
}
