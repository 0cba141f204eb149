test "a duration band ends just before a power of two" {
  band = each(0..31)
  edge = u64(1) << band
  expect kind_of(edge - 1, 0, false) == band
  expect kind_of(edge, 0, false) == band + 1
  expect longest_micros(band) == edge - 1
}

test "size bands start at 4 KiB, 64 KiB and 1 MiB" {
  sizes: List<u32> = [0, 4095, 4096, 65_535, 65_536, 1_048_575, 1_048_576, u32.max_value()]
  expect sizes.map(bytes => kind_of(0, bytes, false)) == [0, 0, 32, 32, 64, 64, 96, 96]
}

test "a kind describes its traces" (micros: u64, bytes: u32, is_error: Bool) {
  kind = kind_of(micros, bytes, is_error)
  expect is_error_kind(kind) == is_error
  expect micros <= longest_micros(kind)
}

expect kind_of(u64.max_value(), u32.max_value(), true) == 255
