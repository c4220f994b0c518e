import twoenergy { Calibration, Slice }
import ./samples { typical }

test "bone, dye, tissue and air each go to the right maps" {
  low = Slice(2, 2, [350, 350, 50, -1000])
  high = Slice(2, 2, [212, 145, 40, -990])
  maps = Calibration(typical, 20).separate_plain(low, high)
  expect maps.bone == Slice(2, 2, [2000, 0, 0, 0])
  expect maps.dye == Slice(2, 2, [0, 3000, 0, 0])
  expect maps.without_dye == Slice(2, 2, [212, 40, 40, -990])
  expect maps.flags == [false, false, false, true]
}

test "slices of different shapes are refused, even with as many pixels" {
  high = each(Slice(1, 2, [0, 0]), Slice(1, 1, [0]))
  expect Calibration(typical, 20).separate_plain(Slice(2, 1, [0, 0]), high) fails :different_shapes
}
