import random

test "it's the library's XXH64, at every length" (seed: Int) {
  var rng = random.new(seed)
  bytes = List.filled_by(100, _ => u8(rng.below(256)))
  for size in 0..=100 {
    expect hash_of_text(bytes[..size]) == xxh.xxh64(bytes[..size])
  }
}
