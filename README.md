# Calligraphy Scroll Layout

A page for a calligrapher's New Year stall. She and a visitor settle on a main word, a couplet, a
dedication and seals. The page lays them out in a brush alphabet of its own, suggests the papers
that hold them, and prints a preview and full-size guides.

It's written in Stet, whose pages are experimental, and has only been tried in Chromium. There's no
server, and the work is kept in the browser.

## Using it

1. In **My stall**, set your smallest brush size, margins, seals and papers, once.
2. In **Words**, type the text or pick from the book of New Year words.
3. In **Layout**, choose where the main word goes, and whether each part runs across or downward.
4. Take the best fit under **Paper**, or pick another.
5. **Print** on A4 or Letter at 100%, and tape the sheets together at their crosses. With no
   printer, **Measurements** says where to mark the paper.
6. **Next visitor** clears the words and the chosen paper. Undo brings them back.

## Open questions about the brief

- **What is a brush size?** Here it's the height of a capital, in millimetres, and not the width of
  the brush's tip. Small letters are half that height.
- **May a printed sheet's edge cross a syllable?** It does here, since a main word is often wider
  than A4. The syllable is whole again once the sheets are taped.

## The rules, and how each is checked

**Syllables are never split, or separated from their tone marks.**
- Proved: cutting text into pieces loses no character, and no cut falls between two Vietnamese
  letters or before a combining accent. A layout has each syllable that it's given, once and in order.
- Only tested: that the text is cut at every syllable, tidying the spaces in each piece, and drawing
  each letter with its marks.

**A couplet's lines align position by position, and unequal counts are pointed out without changing
the words.**
- Proved: on every suggested paper, the two cells at each position are the same size and line up.
  The lines are judged unequal exactly when their counts differ, and pairing them adds, drops and
  moves no syllable.
- Only tested: the warnings that the page shows, its outlines of empty positions and its tone hints.

**A suggested paper holds everything at or above her smallest brush size.**
- Proved: every syllable is at least that size, and its measured ink fits its cell. The cells and
  the seal spaces are inside her margins, and none overlaps another. Every paper in her stock that's
  as large as the composition at its smallest is suggested, if it can hang the way that she asked.
- Only tested: measuring the ink, passing her settings to the layout, working out that smallest
  composition, growing the letters to fill the paper, choosing the best fit, and drawing it.

**The guides cover the paper at full size.**
- Proved: every millimetre of the paper falls on one of the sheets.
- Only tested: what each sheet draws, and its scale. Page breaks were checked by hand in Chromium's
  PDFs, and not on a real printer.

The proofs are about calls that return, so they don't rule out a panic. Saving and Undo are only
tested. A character that the alphabet lacks, such as a Hán character, is set in the device's own
type in a box of a fixed size, and its ink isn't measured.

## Other things that it does

- Spaces and punctuation separate syllables, and each Hán character is one. Punctuation stays with a
  syllable, and doesn't count as a position.
- The main word keeps its emphasis over the couplet. A paper that could only hold everything by
  shrinking the word further counts as too small.
- A dedication is about half the couplet's size. It keeps the lines that were typed, and wraps long
  ones between syllables.
- The best fit is the smallest paper whose fill is within 10 points of the fullest.
- If the words outgrow a chosen paper, the page says so, and shows and prints the best fit. If no
  paper fits, it offers a size to cut, up to 3 m.

## Working on it

    stet run --watch                  # serves the page, and needs Node 22.15 or later
    stet prove --thorough
    stet test --thorough --scripts    # some tests need Chromium
    stet release                      # writes the site to site/dist

In site/src, the rules have no vars or views. Text passes through `syllables` and `brush`, then
`lines`, `paragraph`, `arrangement` and `script`, and then `layout`, `papers` and `tiling`. `design`
is what's saved, `desk` has the state, and `app` draws the panels. The letters' strokes are in
alphabet.txt.

The page uses Stet's look, tabs, dialog, tooltips, icons, data_table, zoomable and undo. It leaves
out these parts:
- combobox, since a visitor picks a word by seeing it brushed, and a new paper is two numbers;
- menus, since no choice has more than four options, and they all stay in view;
- toasts, since each warning has to stay for as long as it's true;
- panes, since the columns rearrange themselves for a tablet or a phone;
- shortcuts, since the browser's own keys already print, and undo typing in a field.
