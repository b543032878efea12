# Calligraphy Scroll Layout

A page for a calligrapher's New Year stall. She and a visitor settle on a main word, a couplet, a
dedication and seals. The page lays them out in a brush alphabet of its own, on one scroll or a pair
of strips. It suggests the papers that hold them, and prints a preview and full-size guides.

It's written in Stet, whose pages are experimental, and has only been tried in Chromium. There's no
server, and the work is kept in the browser.

## Using it

1. In **My stall**, set your smallest and largest brush sizes, margins, seals and papers, once.
2. In **Words**, type the text or pick from the book of New Year words.
3. In **Layout**, choose one scroll or a pair of strips. For a scroll, choose where the main word
   goes, and whether each part runs across or downward.
4. Take the best fit under **Paper**, or pick another.
5. **Print** on A4 or Letter at 100%, and tape the sheets together at their crosses. With no
   printer, **Measurements** says where to mark the paper.
6. **Next visitor** clears the words and every chosen paper. Undo brings them back.

## The size of the letters

This holds for a scroll and for strips.

- A paper gets the largest size that she can write at which everything fits, with the dedication's
  lines free to run as far as her margins. It's too small only if there's no such size.
- A dedication usually wraps to the length of what it sits beside, or to 12 times its letter size if
  that's longer. If that fits, it's kept. Otherwise the lines are lengthened no more than is needed,
  on each strip by itself. They're always evened out, and each typed line starts a new one.
- A dedication's lines are shortened only while it's at her smallest size, since she doesn't want a
  syllable or two to a line. If every letter is as small as it can be, its columns may be uneven too.
- A size to cut is worked out with every letter at its smallest, and with the usual wrapping.
- A dedication of some hundreds of syllables can slow her typing.

## Which way a paper hangs

This holds for a scroll and for a headpiece, while "Hang it" is on Either way.

- A paper hangs the way on which its tallest letters are larger.
- If they're the same size both ways, it hangs the way with the greater fill, in the whole points
  that are listed. If that's equal too, it's upright.
- With a largest size, it still hangs as it would with no limit, and is turned only if the writing
  doesn't fit that way. A paper that would be too small with no limit goes by the two rules above,
  with its letters at the limit.
- The best fit goes by the fills that are then listed.

## A pair of strips

- Each line runs downward, centred on its own upright strip, at the largest size that fits both
  and that she can write. The first hangs on the left, or on the right with "Start from the right".
  Unequal lines start level, and the shorter one's empty positions are outlined, unless it has no
  syllables at all.
- The dedication and the seals stand on each strip's outer side. The opening seal is at the head of
  the first, over the first line of a dedication that has several. The rest, or an only line, is low
  on the second, over the name and studio seals. It runs downward at a quarter of the couplet's
  size, or at her smallest size if that's larger.
- A main word gets a third paper, the headpiece, and is laid out as a lone word without seals.
  "Hang it" and the main word's direction apply to that paper alone. The other directions, the
  arrangement and the emphasis are hidden, and keep their values.
- The scroll, the strips and the headpiece each have their own chosen paper. A paper is listed for
  the strips if they fit it at any size that she can write. Their fill is that of the fuller one.
- The strips' best fit is picked among the listed papers that are at least twice as long as wide,
  and the headpiece's among those where the word is no smaller than the letters on the strips shown.
  If there are none of those, it's picked among them all.
- If a piece has no paper, the page says which, offers a size to cut, and prints nothing. A strip is
  never cut wider than it's long. As on a scroll, cutting a headpiece sets "Hang it" to either way.
- She can print one piece's guides alone. If that piece goes, the page goes back to printing it all.
- While both lines are empty, the page says that strips need a couplet, and works as for one scroll.
- The choice of strips is saved, can be undone, and stays for the next visitor. Work that was saved
  before there were strips opens as one scroll.

## The largest size

- It's a whole number from 3 to 1000 mm, or empty for no limit. It starts empty, also in work that
  was saved before. It's saved, can be undone, and stays for the next visitor. While there's a limit,
  the note under the papers gives it.
- Where the tallest letters on a scroll, a pair of strips or a headpiece would be over it, they come
  down to just that size, if it fits by the rules above. The rest come down in proportion, but never
  under her smallest size. Seals keep their sizes, and the paper hangs as it would with no limit. A
  paper that's already within the limit doesn't change. Fill and best fit are worked out from the new
  layouts.
- Where the limit is under her smallest size times the emphasis, a scroll's main word is written at
  the limit, and the rest at her smallest. Papers and the size to cut are then judged by that layout,
  so one can join or leave the list. Layout says that the word has given up some of its emphasis.
- A largest size under her smallest is taken, so that she can change the two in either order. No
  paper is suggested until they agree, and the page says why.

## Meanings and limits

- **A brush size is the height of a capital,** in millimetres, and not the width of the brush's tip.
  Small letters are half that height, and digits three quarters. A Hán character is set in type of
  that size, so its ink is a little smaller.
- **Letters can come down past her largest size,** in rare cases. That happens where the dedication's
  lines are too long for the paper at just that size, and can't be shortened because it isn't at her
  smallest. The paper then gets the next size down that fits, and isn't turned to gain size.
- **A printed sheet's edge may cross a syllable,** since a main word is often wider than A4. The
  syllable is whole again once the sheets are taped.
- **Scripts that are written from right to left,** such as Arabic, aren't supported. Their letters
  are laid out unjoined, from left to right.
- **A sheet that's cut stays in her stock,** for later visitors too, until she removes it in My stall.
- **A run of edits in one field is one step of Undo.** So it can't bring back words that were typed
  and then wiped, if nothing else changed in between.
- **An apostrophe, a loose accent or a zero-width space doesn't part two syllables,** so that H'Hen
  and Nguye^~n stay whole. So `an~khang` takes one position in a couplet, as does a line of nothing
  but punctuation or invisible characters.
- **The work is saved in this browser alone,** and Undo's history ends at a reload. A number in My
  stall that's typed but not yet entered is lost on a reload. A browser that's killed can lose the
  last minute's work, and if two tabs save at the same instant, one change can be lost.
- **If the saved work can't be read,** the page shows the sample, with the usual margins, brush and
  papers. It says so, and asks her to check My stall. That stays, even after a reload, until she
  dismisses it. Neither it nor any other notice on the screen is printed.

## The rules, and how each is checked

The proofs start from what she has typed and chosen. They end at where each syllable and seal goes,
and which syllables each printed sheet has. Taking her input and drawing the result are only tested,
by reading the page back. Below, a syllable's *cell* is the box that's kept for it on the paper.

**Syllables are never split, or separated from their tone marks.**
- Proved: what she types is cut by the rules under "Other things that it does", and nowhere else.
  A space between two Vietnamese letters always parts them, unless a combining accent closes it up.
  No cut falls between two Vietnamese letters or before a combining accent. No character but a space
  is lost or changed, apart from a byte order mark at either end of a line, and no space is put where
  she typed none. Every letter and accent is among the shapes to be drawn.
- Proved: a layout has each syllable once, in reading order. On one scroll, each part runs across or
  downward as she asked, and a dedication's columns start from the side that she chose.
- Only tested: that a headpiece runs the way that she asked, and that a dedication's columns on strips
  start from her side; which characters are digits, Hán, loose accents or rarer punctuation; which of
  two syllables a bracket or a quote goes with; and placing each accent by its own vowel, with
  each tone mark clear of the other letters, which is tried for every pair in the alphabet.

**A couplet's lines align position by position, and unequal counts are pointed out without changing
the words.**
- Proved: on every paper that's suggested for a scroll, the two cells at each position line up, and
  have the same size, baseline and letter size. The first line comes before the second. The lines are
  judged unequal exactly when their counts differ, and pairing them adds, drops and moves no syllable.
- Only tested: passing the two lines to that judgment, the warnings that the page shows, its
  outlines of empty positions and its tone hints.

**Hung with their tops level, the two strips match, and each syllable and seal is on one piece.**
- Proved: the strips are the same size of upright paper, and each position has the same letter size
  and baseline on both, whatever dedication and seals either carries. Each line runs downward, and
  its cells are centred to half a millimetre. The dedication and seals are on the side that should
  face outward, with the opening seal over the dedication, and that over the other seals.
- Proved: taken together, the pieces have each syllable once and a space for each seal once. There's
  a headpiece just when strips have a main word. There are no pieces to print unless all have a paper.
- Only tested: which strip gets which seal and which lines of the dedication, and how high those
  stand; that the headpiece is laid out as a lone word is; and hanging the pieces in the picture.

**A suggested paper holds everything at or above her smallest brush size.**
- Proved: every syllable that she typed is given at least that size, and its cell has room for the
  box around each of its letters and tone marks. Each seal that she uses has a space of its size. The
  cells and the seal spaces are inside her margins, and none overlaps another.
- Proved: each suggested paper is in her stock. Strips are upright, and the rest hang as she asked.
  The paper that's shown and printed is her choice if that's suggested, and otherwise the best fit.
- Only tested: that a capital is drawn at least as tall as its size; that each letter's outline is
  inside its box, which is tried for the whole alphabet; and working out the fill and the size of the
  strips' letters, by which the best fits are chosen.

**A paper is called too small only if the writing fits it at no size that she can write. Hung the same
way, a paper that's at least as wide and as tall never gets smaller letters.**
- Proved: given words and a size that she can write, a paper is suggested if it holds the scroll or
  the headpiece with every letter at its smallest and the usual wrapping. It's suggested for strips
  if they fit with that wrapping at any size that she can write. They get at least the largest such
  size, up to a capital as tall as the paper.
- Only tested: the rest of both rules, which covers other lengths of line, and growing a scroll's or a
  headpiece's letters. Drawn scrolls and strips are compared with trying every size and every length
  of line, and are put on ever larger papers. Short dedications are broken in every possible way.
  What fits is judged by the page's own spacing.

**With no largest size, Either way never gives a paper smaller letters than Upright or Sideways does.
It lists just the papers that one of those lists.**
- Proved, for a scroll and a headpiece: a paper is listed just when the page can lay the writing out
  on it in a way that she allows, and it gets that way's own layout. With no largest size, no way that
  she allows has taller letters than its tallest. The proofs of her margins and both her brush sizes
  cover every choice of "Hang it".
- Only tested: that the smaller letters are no smaller either; and that a tie goes by fill, and then
  to upright. Drawn scrolls are compared with what Upright and Sideways list.

**No letter that's listed, shown or printed is larger than her largest size. A layout that's within
it isn't changed by it.**
- Proved: on every suggested paper, and on every piece that's shown or printed, each syllable's size
  is within her limit. That size is a capital's height above the baseline, and the ink can be taller.
  At 150 mm, the P of "Phúc" is 184 mm from top to tail, and tone marks can add more.
- Only tested: that the tallest letters of a scroll or a headpiece come down to just that size, and
  the rest in proportion; that the paper hangs as it would with no limit; and that a layout doesn't
  change if it's within the limit.

**A click on a paper never chooses a different one.**
- Only tested, in Chromium: each listed paper is pressed, by mouse and by finger, while a number that
  she has typed changes the lists.

**The guides cover each piece at full size.**
- Proved: every millimetre of the paper falls on one of the sheets, and each sheet is given just the
  syllables whose cells fall on it, even in part.
- Only tested: that a sheet draws those, with the margins and the seals, and its scale; which pieces
  are printed, and the count of pages; and that the preview stays inside its page, since a browser
  would otherwise shrink the guides. The map's labels are measured on every mix of the usual papers,
  and the sample's preview is printed to PDF, as one page of A4 and of Letter. Its whole printout
  is 7 pages while a notice shows. Other page breaks, and the printed scale, were checked by hand in
  Chromium's PDFs, and not on a real printer.

The proofs are about calls that return, so they don't rule out a panic, which the tests look for with
generated designs. They take Unicode's tables, and its division of text into letters with their
accents, from Stet's library. Saving, its warnings and Undo are only tested. A character that the alphabet lacks,
such as a Hán character, is set in the device's own type in a box of a fixed size, which is larger
for a capital. Its ink isn't measured, so an unusual font or a pile of accents can stick out of that.

## Other things that it does

- Spaces and punctuation separate syllables, and each Hán character is one. Punctuation stays with a
  syllable, and doesn't count as a position unless it's all that a line has.
- An apostrophe, a loose accent or an invisible character doesn't separate syllables, and nor does
  one punctuation mark between two digits, as in 6.2.2027. A Hangul filler, which looks like a space,
  does. A combining accent joins what's on either side of it, so one that's typed after a space or an
  invisible character goes back onto its letter.
- Where a tone mark would touch another letter, as in "đình", the letters are set a little further
  apart, and the mark stays with its own vowel.
- The letter Eth (Ð), which text from the web often has for Đ, is brushed as Đ.
- On a scroll, the main word keeps its emphasis, as far as her largest size allows. A paper that
  could only hold everything by shrinking the word further counts as too small.
- A scroll's dedication is about half the couplet's size. It keeps the lines that were typed, and
  wraps long ones between syllables.
- The best fit is the smallest paper whose fill is within 10 points of the fullest.
- If the words outgrow a chosen paper, the page says so, and shows and prints the best fit. If no
  paper fits, it offers a size to cut, up to 3 m.
- A click on a paper, or on a size to cut, first enters any number that's being typed in My stall,
  and then chooses the paper that was pressed, even if that number has made it too small.
- A refused number in My stall leaves the old one in force, and the message gives the range.
- Guides letters the sheets' columns and numbers their rows outside the paper, as on a map, so that
  no name hides a syllable.
- On the printed preview, the map's labels are at least 6 pt for the usual ten papers. On much larger
  papers they can be smaller, since they'd otherwise run together.
- The three sketches in Layout only show an arrangement, and ignore her brush sizes and margins.
- The printed preview spells out the words under its picture, up to 16 lines of the dedication, 3 for
  each line of the couplet and 2 for the main word. The picture and the guides always have them all.

## Working on it

    stet run --watch                  # serves the page, and needs Node 22.15 or later
    stet prove --thorough
    stet test --thorough --scripts    # some tests need Chromium
    stet release --scripts            # writes the site to site/dist

In site/src, the rules have no vars or views. Text passes through `syllables` and `brush`, then
`lines`, `paragraph`, `dedication`, `arrangement` and `script`, and then `layout` or `strips`,
`papers`, `offer`, `tiling` and `sheets`. `design` is what's saved, and `proposal` joins it to the
pieces that are shown, so start there to read the claims. `desk` has the state, `wall` hangs the
pieces in one picture, `labels` sizes the names on its map, and `app` draws the panels. The letters'
strokes are in alphabet.txt.

The page uses Stet's look, tabs, dialog, tooltips, icons, data_table, zoomable and undo. It leaves
out these parts:
- combobox, since a visitor picks a word by seeing it brushed, and a new paper is two numbers;
- menus, since no choice has more than four options, and they all stay in view;
- toasts, since each warning has to stay for as long as it's true;
- panes, since the columns rearrange themselves for a tablet or a phone;
- shortcuts, since the browser's own keys already print, and undo typing in a field.
