// The page's state, and what follows from it.
import ./design { Design }
import ./geometry { Extent }
import ./layout

pub var current = Design {}

pub live script = @current.script()
pub live first_line: List<Text> = @script.first.map(syllable => syllable.text)
pub live second_line: List<Text> = @script.second.map(syllable => syllable.text)
pub live shown = layout.fit(@script, @current.margins, Extent { width: 300, height: 600 })

pub fn change(make_change: fn(edit Design)) { make_change(edit @current) }
