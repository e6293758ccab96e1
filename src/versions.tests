// These tests call the real C code, in its sandbox.

test "it gives the order in glibc's manual" {
  ordered = ["000", "00", "01", "010", "09", "0", "1", "9", "10"]
  for i, a in ordered {
    for j, b in ordered { expect Versions.is_before(a, b) == (i < j) }
  }
}

// This is the mistake that labels.stet corrects.
test "it puts a release before its trial build" { expect Versions.is_before("2.4", "2.4-rc1") }
