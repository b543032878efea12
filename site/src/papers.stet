// The sizes of paper that she has, or can cut.
import ./geometry { Extent }
import ./range { Range }

pub const side_range = Range { least: 50, most: 3000 }
pub type Side = Int where side_range.least <= it <= side_range.most

// A size of paper, which can be turned either way.
pub data Paper { short: Side, long: Side } where short <= long

pub fn Paper.new(one: Side, other: Side) -> Paper {
  Paper { short: min(one, other), long: max(one, other) }
}

pub fn Paper.upright(self) -> Extent { Extent { width: @short, height: @long } }
pub fn Paper.sideways(self) -> Extent { Extent { width: @long, height: @short } }
pub fn Paper.surface(self) -> Int { @short * @long }

// The smallest paper in whole centimetres that holds `least`, unless that's too long to handle.
pub fn Paper.cut_for(least: Extent) -> Paper? {
  claim if result is some(paper) { is_large_enough(paper, :either, least) }
  claim (result is none) == (max(least.width, least.height) > 3000)

  width = try Side.of(max(least.width, side_range.least).ceil_div(10) * 10)
  height = try Side.of(max(least.height, side_range.least).ceil_div(10) * 10)
  Paper(width, height)
}

// A strip can't be turned, so one that has to be wide is cut at least as long.
pub fn Paper.cut_upright_for(least: Extent) -> Paper? {
  claim if result is some(paper) { paper.upright().holds(least) }
  claim (result is none) == (max(least.width, least.height) > 3000)

  Paper.cut_for(Extent { ..least, height: max(least.width, least.height) })
}

pub const usual_stock: List<Paper> = [
  Paper(200, 300), Paper(300, 400), Paper(400, 400), Paper(250, 700), Paper(300, 600),
  Paper(400, 600), Paper(350, 1000), Paper(500, 700), Paper(450, 1200), Paper(690, 1380),
]

pub table Hanging | label: Str {
  either          | "Either way"
  upright         | "Upright"
  sideways        | "Sideways"
}

pub spec fn is_large_enough(paper: Paper, hanging: Hanging, least: Extent) -> Bool {
  (hanging != :sideways and paper.upright().holds(least))
    or (hanging != :upright and paper.sideways().holds(least))
}
