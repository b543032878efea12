// Everything that the calligrapher has typed or chosen. The rest of the page is derived from it.
import json { Json }
import ./arrangement { Style }
import ./geometry { Extent }
import ./layout { Margins }
import ./measuring { are_lines_of, is_line_of, measure_line, measure_lines }
import ./papers { Hanging, Paper, usual_stock }
import ./range { Range }
import ./script { Script, Seals }
import ./shares { Purpose }

pub const brush_range = Range { least: 3, most: 200 }
pub type BrushSize = Int where brush_range.least <= it <= brush_range.most

pub const largest_range = Range { least: 3, most: 1000 }
pub type LargestSize = Int where largest_range.least <= it <= largest_range.most

pub const seal_range = Range { least: 5, most: 150 }
pub type SealSize = Int where seal_range.least <= it <= seal_range.most

pub table Tint | label: Str {
  red          | "Red"
  cream        | "Dó"
  gold         | "Gold"
  indigo       | "Indigo"
}

// What she asks for. shares.stet says what papers and pieces that leads to.
pub table Format | label: Str {
  scroll         | "One scroll"
  strips         | "Pair of strips"
}

pub data Words { word: Text = "", first: Text = "", second: Text = "", dedication: Text = "" }

// `size` is a seal's height. The opening seal is an oval, half as wide as that.
pub data Seal { is_used: Bool, size: SealSize }

fn Seal.height(self) -> Int {
  if @is_used { @size } else { 0 }
}

pub data Design {
  words: Words = Words {
    word: "Phúc",
    first: "Xuân an khang đức tài như ý",
    second: "Niên thịnh vượng phúc thọ vô biên",
    dedication: "Kính tặng ông bà\nXuân Đinh Mùi",
  },
  format: Format = :scroll,
  style: Style = Style {},
  tint: Tint = :red,
  smallest: BrushSize = 10,
  largest: LargestSize? = none,  // With none, the letters grow to fill the paper.
  margins: Margins = Margins {},
  opening_seal: Seal = Seal { is_used: true, size: 30 },
  name_seal: Seal = Seal { is_used: true, size: 25 },
  studio_seal: Seal = Seal { is_used: false, size: 20 },
  stock: List<Paper> = usual_stock,
  hanging: Hanging = :either,
  paper: Paper? = none,  // With none, the page picks the best fit.
  strips_paper: Paper? = none,
  headpiece_paper: Paper? = none,
}

pub Design is Json

pub fn Design.paper_for(self, purpose: Purpose) -> Paper? {
  match purpose {
    :scroll => @paper
    :strips => @strips_paper
    :headpiece => @headpiece_paper
  }
}

pub fn Design.choose_paper(edit self, purpose: Purpose, paper: Paper?) {
  claim every other: Purpose {
    @paper_for(other) == if other == purpose { paper } else { old @paper_for(other) }
  }

  match purpose {
    :scroll => @paper = paper
    :strips => @strips_paper = paper
    :headpiece => @headpiece_paper = paper
  }
}

pub fn Design.clear_for_next_visitor(edit self) {
  claim self == Design {
    ..old self,
    words: Words {},
    paper: none,
    strips_paper: none,
    headpiece_paper: none,
  }

  @words = Words {}
  (@paper, @strips_paper, @headpiece_paper) = (none, none, none)
}

pub fn Design.add_paper(edit self, paper: Paper) {
  if not @stock.has(paper) { @stock.push(paper) }
  @stock.sort_by(it => it.surface())
}

pub fn Design.remove_paper(edit self, paper: Paper) {
  @stock.retain(it => it != paper)
  for purpose in Purpose.all {
    if @paper_for(purpose) == paper { @choose_paper(purpose, none) }
  }
}

pub fn Design.use_cut_paper(edit self, purpose: Purpose, paper: Paper) {
  @add_paper(paper)
  @choose_paper(purpose, paper)
  if purpose != :strips { @hanging = :either }
}

spec fn Seal.has_space(self, space: Extent, width: Int) -> Bool {
  if @is_used { space.width == width and space.height == @size } else { space == Extent {} }
}

// The script has just what she typed, with her seals, her style and her brush sizes.
pub spec fn Design.is_set_out_in(self, script: Script) -> Bool {
  is_line_of(script.word, @words.word)
    and is_line_of(script.first, @words.first)
    and is_line_of(script.second, @words.second)
    and are_lines_of(script.dedication, @words.dedication)
    and @opening_seal.has_space(script.seals.opening, (@opening_seal.size + 1) / 2)
    and @name_seal.has_space(script.seals.name, @name_seal.size)
    and @studio_seal.has_space(script.seals.studio, @studio_seal.size)
    and script.style == @style
    and script.smallest == @smallest
    and script.largest == @largest
}

pub fn Design.script(self) -> Script {
  claim @is_set_out_in(result)

  (opening, name, studio) = (@opening_seal.height(), @name_seal.height(), @studio_seal.height())
  Script {
    word: measure_line(@words.word),
    first: measure_line(@words.first),
    second: measure_line(@words.second),
    dedication: measure_lines(@words.dedication),
    seals: Seals {
      opening: Extent { width: opening.ceil_div(2), height: opening },
      name: Extent { width: name, height: name },
      studio: Extent { width: studio, height: studio },
    },
    style: @style,
    smallest: @smallest,
    largest: @largest,
  }
}
