test "a small slice gets the plain versions' answers" (seed: u32, width: u8, height: u8) {
  with_plain(seed, 1 + width % 70, 1 + height % 12)
}

test "tall, wide and square slices of several bands get the plain versions' answers" {
  set_time_limit(120s)
  (width, height) = each((1, 20_001), (20_001, 1), (197, 171))
  with_plain(each(0..3), width, height)
}
