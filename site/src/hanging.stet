// Decides which way a paper hangs, for a scroll or a headpiece. Strips are always upright.
import ./geometry { Extent }
import ./layout { Layout, Margins }
import ./papers { Hanging, Paper, is_large_enough }
import ./script { Script }
import ./scroll_draft { least_paper }
import ./scroll_fit { fit_scroll }

// Visitors choose by the tallest letters, so fill only settles a tie.
fn merit(layout: Layout, margins: Margins) -> (Int, Int) {
  (layout.cells().map(cell => cell.size).max() else 0, layout.fill(margins))
}

// Lays the script out on the paper, hung as she asked.
pub fn fit_hung(script: Script, margins: Margins, paper: Paper, hanging: Hanging) -> Layout? {
  claim if script.can_be_written()
      and is_large_enough(paper, hanging, least_paper(script, margins)) {
    result is not none
  }

  claim if not script.can_be_written() { result is none }
  claim if result is some(layout) { is_sound_scroll(layout, paper, script, margins, hanging) }
  claim is_hung_well(result, paper, script, margins, hanging)

  if hanging == :upright { return fit_scroll(script, margins, paper.upright()) }
  if hanging == :sideways { return fit_scroll(script, margins, paper.sideways()) }

  // Her limit doesn't turn a paper, so long as the writing fits the way that it would have hung.
  if script.largest is not none
      and fit_hung(script.without_limit(), margins, paper, :either) is some(unlimited)
      and fit_scroll(script, margins, unlimited.paper) is some(layout) {
    return layout
  }

  upright = fit_scroll(script, margins, paper.upright())
  sideways = fit_scroll(script, margins, paper.sideways())
  if upright is some(tall)
      and sideways is some(wide)
      and merit(wide, margins) > merit(tall, margins) {
    return sideways
  }

  upright else sideways
}

spec fn hangs_as_asked(paper: Paper, hung: Extent, hanging: Hanging) -> Bool {
  (hanging != :sideways and hung == paper.upright())
    or (hanging != :upright and hung == paper.sideways())
}

pub spec fn is_sound_scroll(
  layout: Layout,
  paper: Paper,
  script: Script,
  margins: Margins,
  hanging: Hanging,
) -> Bool {
  hangs_as_asked(paper, layout.paper, hanging)
    and layout.holds(script, margins)
    and layout.aligns_couplet(script.style.couplet)
    and layout.reads_in_order(script.style)
}

spec fn has_letters_as_tall(one: Layout, other: Layout) -> Bool {
  every cell in other.cells() {
    any rival in one.cells() { rival.size >= cell.size }
  }
}

// Hanging the paper like this wouldn't have saved it or, with no limit, given it taller letters.
spec fn does_as_well(found: Layout?, hung: Extent, script: Script, margins: Margins) -> Bool {
  if fit_scroll(script, margins, hung) returns some(other) {
    found is some(layout) and if script.largest is none { has_letters_as_tall(layout, other) }
  }
}

// The paper is laid out just as if she had asked for the way that it hangs, and no way that she
// allows does better. So Either way loses nothing to Upright or Sideways.
pub spec fn is_hung_well(
  found: Layout?,
  paper: Paper,
  script: Script,
  margins: Margins,
  hanging: Hanging,
) -> Bool {
  (if found is some(layout) {
    fit_scroll(script, margins, layout.paper) returns _
      and fit_scroll(script, margins, layout.paper) == layout
  })
    and (hanging == :sideways or does_as_well(found, paper.upright(), script, margins))
    and (hanging == :upright or does_as_well(found, paper.sideways(), script, margins))
}
