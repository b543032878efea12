import ./sign { Form }

fn forms(syllable: Str) -> List<Form> { signs(syllable).map(sign => sign.form) }

expect forms("ệ") == [:brushed('e'), :brushed('\u{323}'), :brushed('\u{302}')]
expect forms("福ç") == [:typeset("福", :wide), :typeset("ç", :narrow)]

test "an i loses its dot only to a mark that goes above it" {
  expect forms("í")[0] == :brushed('ı') and forms("ị")[0] == :brushed('i')
}

pub fn middle(sign: Sign) -> Int { (sign.bounds().left + sign.bounds().right) / 2 }

test "each tone mark is above or below its own vowel, between the letters on either side" {
  for vowel in "aăâeêioôơuưyAĂÂEÊIOÔƠUƯY".chars {
    for tone in "\u{300}\u{301}\u{303}\u{309}\u{323}".chars {
      all = signs("n{vowel}{tone}n")
      mark = all.first_where(sign => sign.form == :brushed(tone)) else panic("it's drawn")
      letter = all[1].bounds()
      expect mark.bounds().left < letter.right and letter.left < mark.bounds().right
      expect middle(all[0]) < middle(mark) < middle(all[all.size - 1])
      expect if tone == '\u{323}' { mark.bounds().top < 0 } else { mark.bounds().top > letter.top }
    }
  }
}
