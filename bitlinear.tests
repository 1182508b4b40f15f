// Tests that need the package's private fields. The rest are in tests/.

// No test could count this far, so it starts just short of the end.
test "going through all 2^64 inputs ends after the largest" {
  inputs = identity(64).mask(0).inputs_for(0) else panic("0 is the only output")
  last = u64.max_value()
  expect InputsIterator { inputs, index: last - 1 }.list() == [last - 1, last]
}
