import twoenergy { Calibration, Reading, References }
import ./samples { reading, typical }

test "typical references are accepted, until the noise drowns their difference" {
  expect Calibration(typical, 20).references == typical
  expect Calibration(typical, 70).noise == 70
  expect Calibration(typical, 71) fails :too_alike
  expect Calibration(typical, 32767) fails :too_alike
}

test "bone and dye that differ on just one scan are accepted" {
  expect Calibration(References { ..typical, dye: reading(1550, 560) }, 20).noise == 20
}

test "a dye that looks like bone, tissue or thin bone is refused" {
  dye = each(typical.bone, typical.tissue, reading(800, 470), reading(805, 465), reading(60, 30))
  expect Calibration(References { ..typical, dye }, 10) fails :too_alike
}

test "noise that could move a share by exactly a half is refused" {
  corner = References { tissue: reading(0, 0), bone: reading(40, 0), dye: reading(0, 40) }
  expect Calibration(corner, 9).noise == 9
  expect Calibration(corner, 10) fails :too_alike
}

test "references on one line are always refused" (start: (i8, i8), step: (i8, i8), times: u8) {
  along = Int(times % 50)
  on_a_line = References {
    tissue: reading(start.0, start.1),
    bone: reading(Int(start.0) + step.0, Int(start.1) + step.1),
    dye: reading(start.0 + along * step.0, start.1 + along * step.1),
  }

  expect Calibration(on_a_line, 1) fails :too_alike
}

test "a reference or an allowance that's out of range is refused" {
  expect Calibration(References { ..typical, bone: reading(8000, 8000) }, 1).noise == 1
  bone = each(reading(8001, 900), reading(1550, -8001), reading(-32768, 32767))
  expect Calibration(References { ..typical, bone }, 1) fails :reference_out_of_range
  expect Calibration(typical, each(0, -5)) fails :noise_too_small
}

fn refusal(dye: Reading, noise: i16) -> Text {
  _ = Calibration(References { ..typical, dye }, noise) catch error { return "{error}" }
  "accepted"
}

test "a refusal names the range first, then the allowance, and then the likeness" {
  expect refusal(reading(8001, 390), 0) == "a reference is outside -8000 to 8000 HU"
  expect refusal(typical.bone, 0)
    == "the noise allowance must be at least 1 HU, since readings are rounded"
  expect refusal(typical.bone, 1)
    == "the reference materials are too alike to separate at this much noise"
}
