import twoenergy { Calibration }

test "every rod measures as what it was made of" {
  set_time_limit(120s)
  (low, high) = scan(7)
  maps = Calibration(references, 20).separate(low, high)
  made_of = [
    (10, 0),
    (20, 0),
    (40, 0),
    (60, 0),
    (0, 15),
    (0, 30),
    (0, 60),
    (0, 90),
    (20, 30),
    (40, 0),
    (0, 60),
  ]

  for i, (bone, dye) in made_of {
    measured = maps.measure(rods[i].middle())
    amounts = measured.amounts else panic("{rods[i].name} is a mix")
    expect measured.flagged == 0
    expect amounts.bone_percent.mean.is_near(F64(bone), 1.0)
    expect amounts.dye_percent.mean.is_near(F64(dye), 1.0)
    expect amounts.without_dye_hu.mean.is_near(40.0 + 8.6 * F64(bone), 5.0)
  }

  for foreign in rods[made_of.size..] { expect maps.measure(foreign.middle()).amounts is none }
}
