import twoenergy { Calibration, Maps, Smoothing, Statistics }

test "every rod measures as what it was made of" {
  set_time_limit(120s)
  (low, high) = scan(7)
  maps = Calibration(references, 20).separate(low, high)
  made_of = [
    (10, 0),
    (20, 0),
    (40, 0),
    (60, 0),
    (0, 15),
    (0, 30),
    (0, 60),
    (0, 90),
    (20, 30),
    (40, 0),
    (0, 60),
  ]

  for i, (bone, dye) in made_of {
    measured = maps.measure(rods[i].middle())
    amounts = measured.amounts else panic("{rods[i].name} is a mix")
    expect measured.flagged == 0
    expect amounts.bone_percent.mean.is_near(F64(bone), 1.0)
    expect amounts.dye_percent.mean.is_near(F64(dye), 1.0)
    expect amounts.without_dye_hu.mean.is_near(40.0 + 8.6 * F64(bone), 5.0)
  }

  for foreign in rods[made_of.size..] { expect maps.measure(foreign.middle()).amounts is none }
}

fn dye_in(place: Rod, maps: Maps) -> Statistics {
  (maps.measure(place.middle()).amounts else panic("{place.name} is a mix")).dye_percent
}

test "smoothing brings the lesion out of the noise, and keeps the vessel's dye off its plaque" {
  set_time_limit(120s)
  (low, high) = noisy_scan(7)
  calibration = Calibration(references, 60)
  before = dye_in(lesion, calibration.separate(low, high))
  expect before.mean.is_near(12.0, 2.0) and before.deviation > 6.0

  maps = calibration.separate_smoothed(low, high, Smoothing(3, 60))
  after = dye_in(lesion, maps)
  expect after.mean.is_near(12.0, 2.0) and after.deviation < 2.0

  (plaque, channel) = (rods[9], rods[10])
  expect dye_in(plaque, maps).mean.is_near(0.0, 1.0)
  expect dye_in(channel, maps).mean.is_near(60.0, 3.0)
}
