// Keeps tone marks clear of the other letters. Lengths are in hundredths of a capital's height.
import ./alphabet { Bounds }
import ./sign { Sign }

// The least bare paper between a tone mark and another letter.
const tone_clearance = 4

// A sign that starts further back than this can't touch a new one, and nor can those before it.
// It's over twice the widest letter, and saves comparing every pair in a long syllable.
const farthest_reach = 300

// How far right `later` has to move to be clear of `earlier`.
fn intrusion(earlier: Bounds, later: Bounds) -> Int {
  is_level = max(earlier.bottom - later.top, later.bottom - earlier.top) < tone_clearance
  if is_level { max(earlier.right + tone_clearance - later.left, 0) } else { 0 }
}

// How far right a letter has to move, so that no tone mark of its own touches the `written` ones,
// and none of theirs touches it.
pub fn room_for_tones(written: [Sign], letter: [Sign]) -> Int {
  var room = 0
  for later in letter {
    for earlier in reverse written {
      if earlier.x < later.x - farthest_reach { break }
      if not earlier.is_tone() and not later.is_tone() { continue }
      if intrusion(earlier.bounds(), later.bounds()) == 0 { continue }
      for one in earlier.bands() {
        for other in later.bands() { room = max(room, intrusion(one, other)) }
      }
    }
  }

  room
}
