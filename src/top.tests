pub fn kept_faults(stage: Stage) -> List<Fault>? { stage.kept_faults }

test "N is digits alone, from 1 to 1000000000" {
  expect Top.read("1") == Top { pages: 1 }
  expect Top.read("010") == Top { pages: 10 }
  expect Top.read("1000000000") == Top { pages: 1_000_000_000 }
  for wrong in ["", "0", "1000000001", "18446744073709551617", "+1", "-1", " 1", "1 ", "1,000"] {
    expect Top.read(wrong) is none
  }

  for wrong in ["1_000", "1.0", "1e3", "0x10", "ten", "\u{ff11}"] { expect Top.read(wrong) is none }
}
