test "a mimic keeps a voice that won it four insects, and drops one that won three" (seed: u32) {
  (loot, is_kept) = each((4, true), (3, false))
  var rng = random.new(seed)
  var heist = Heist { thief: Slot(0), voice: :tit, usual_wait: 1, wait: 1, loot }
  heist.rethink_voice(edit rng)
  expect (heist.voice == :tit) == is_kept and heist.voice.is_sentinel
}

// Keeps a liar from lying unasked for an hour, or until it has been asked to.
pub fn put_off(edit heist: Heist) { heist.wait = 3600 * ticks_per_second }
