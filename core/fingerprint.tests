test "fingerprints, worked by hand" {
  expect of_hash(0) == 51
  expect of_hash(0xffff_ffff_ffff_ffff) == 0xffff_ffc1
  expect of_hash(0x0004_0000_0000_0001) == (1 << 18) | 50
}

test "the rank is where the first 1 comes after the register's bits" (noise: u64) {
  for rank in 1..=50 {
    first_one = u64(1) << (50 - rank)
    hash = (noise & (0xfffc_0000_0000_0000 | (first_one - 1))) | first_one
    expect rank_of(of_hash(hash)) == rank
    expect register_of(of_hash(hash)) == Int(hash >> 50)
  }
}

test is_fingerprint {
  0x0002_0001 => true
  0xffff_ffc1 => true
  0x0000_004c => true
  13          => true
  51          => true
  0           => false
  0x0002_0000 => false
  0x0002_0002 => false
  0x0000_004d => false
  12          => false
  52          => false
  0xffff_ffff => false
}
