import random
import ./arrangement { Style }
import ./block { Syllable }
import ./design { Design, Seal }
import ./geometry { Extent }
import ./layout { Margins }
import ./measuring { measure_line }
import ./papers { Paper }
import ./script { Script, Seals }
import ./syllables

// These are written out, since the tests' answers were worked out by hand from them.
pub const usual_margins = Margins { top: 50, bottom: 40, sides: 30 }

// Syllables whose letters are each half a capital wide, so that tests can work sizes out by hand.
pub fn plain(text: Str) -> List<Syllable> {
  syllables.split(text)
    .map(it => Syllable { text: it, width: it.char_count() * 50, rise: 100, drop: 20 })
}

const vocabulary = "ý an thọ Tết kính tặng ông bà mừng Xuân Đinh Mùi nghiêng Nguyễn mẹ thương vui"

fn drawn_line(edit rng: random.Rng, count: Int) -> List<Syllable> {
  words = measure_line(vocabulary)
  var line = List<Syllable>()
  for _ in 0..count { line.push(words[rng.below(words.size)]) }
  line
}

fn drawn_seal(edit rng: random.Rng) -> Extent {
  side = if rng.below(3) == 0 { 0 } else { 15 + rng.below(20) }
  Extent { width: side, height: side }
}

// A script such as a visitor might ask for, and a paper that may or may not hold it.
pub fn drawn_case(seed: u64, style: Style) -> (Script, Extent) {
  var rng = random.new(seed)
  var script = Script { style, smallest: 6 + rng.below(10) }
  script.word = drawn_line(edit rng, [0, 1, 1, 1, 2][rng.below(5)])
  positions = [0, 2, 4, 7, 7][rng.below(5)]
  (script.first, script.second) = (drawn_line(edit rng, positions), drawn_line(edit rng, positions))
  for _ in 0..=rng.below(3) {
    script.dedication.push(drawn_line(edit rng, 1 + rng.below(14)))
  }

  script.seals = Seals {
    opening: drawn_seal(edit rng),
    name: drawn_seal(edit rng),
    studio: drawn_seal(edit rng),
  }

  if rng.below(3) == 0 { script.largest = script.smallest + rng.below(70) }
  (script, Extent { width: 170 + rng.below(300), height: 200 + rng.below(400) })
}

pub const saved_before_strips: Text = [
  `{"words":{"word":"Lộc","first":"an khang","second":"như ý","dedication":"Tặng mẹ"},`,
  `"style":{"arrangement":"between","word":"across","couplet":"downward",`,
  `"dedication":"across","is_from_right":false,"emphasis":3},"tint":"gold","smallest":12,`,
  `"margins":{"top":65,"bottom":40,"sides":30},"opening_seal":{"is_used":true,"size":30},`,
  `"name_seal":{"is_used":true,"size":25},"studio_seal":{"is_used":false,"size":20},`,
  `"stock":[{"short":400,"long":600}],"hanging":"upright","paper":{"short":400,"long":600}}`,
].join("")

pub const wishes = "Kính tặng ông bà nội nhân dịp mừng thọ tám mươi tuổi chúc ông bà luôn mạnh khỏe"

// The sample's words as strips and a headpiece, each on a paper that's been chosen.
pub const hung_pair = Design {
  format: :strips,
  strips_paper: Paper(250, 700),
  headpiece_paper: Paper(300, 400),
  hanging: :upright,
}

pub const as_strips = Design { format: :strips }
pub const unused_seal = Seal { is_used: false, size: 20 }
