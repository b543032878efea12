# Calligraphy Scroll Layout

This is a page for a calligrapher's New Year stall. Before she touches good paper, she and a visitor
settle on a main word, a couplet of two matched lines, a dedication and her seals. The page lays them
out in a brush alphabet of its own, on one scroll or on a pair of strips. It suggests the papers that
hold them, and prints a preview and full-size guides for her brush.

It's written in Stet, whose pages are experimental, and has only been tried in Chromium. There's no
server, and the work is kept in the browser.

## Starting it

Run this in the project's folder, and open http://127.0.0.1:8080. It needs Node 22.15 or later.

    stet run --watch

The page opens with some sample words, and a stall that has ten usual papers.

## An example

A visitor asks for "Thọ", long life, for her grandparents. Start from a fresh page.

1. Press **Next visitor**, which clears the sample.
2. In **Words**, type these. The page answers "Both lines have 4 syllables."

   | Field | Text |
   |-|-|
   | Main word | `Thọ` |
   | First line | `Phúc như Đông Hải` |
   | Second line | `Thọ tỷ Nam Sơn` |
   | Dedication | `Kính tặng ông bà` |

3. Look under **Paper**. Nine papers are listed, and 20 × 30 cm is too small. The page picks
   30 × 60 cm, which has letters of 14–136 mm and a fill of 97%. The caption under the scroll gives
   the sizes to write in:

       30 × 60 cm · word 136 mm · couplet 27 mm · dedication 14 mm

4. Press **Print**, and then **Print 7 pages**. The first page is a preview, and the other six are
   the guide, on sheets named A1, B1, A2, B2, A3 and B3. Print them on A4 or Letter at 100%, and tape
   them together at their crosses.

At a real stall, first set your own brush sizes, margins, seals and papers in **My stall**. For each
visitor, you can pick from the book of New Year words, arrange the parts or choose a pair of strips in
**Layout**, and click another paper. With no printer, **Measurements** says where to mark the paper.

## What the page's words mean

- A **size** is the height of a capital in millimetres, and not the width of the brush's tip. Small
  letters are half that height, and digits three quarters. She gives the smallest size that she can
  write, and may give a largest.
- **Emphasis** is how many times larger a scroll's main word is than its couplet. It runs from 2 to 8,
  and starts at 5.
- **Fill** is how much of the space between the margins the writing spans, in whole points out of 100.
- The **best fit** is the smallest paper whose fill is within 10 points of the fullest paper's.
- A **piece** is one sheet of good paper, which is a scroll, a strip or a headpiece. A **headpiece**
  has the main word that hangs over a pair of strips.

## The rules

### Syllables and couplets

- Spaces and punctuation separate syllables, and each Hán character is one. A Hangul filler, which
  looks like a space, separates them too.
- An apostrophe, a loose accent or an invisible character doesn't, so that H'Hen and Nguye^~n stay
  whole. Nor does one punctuation mark between two digits, as in 6.2.2027.
- A combining accent joins what's on either side of it, so one that's typed after a space or an
  invisible character goes back onto its letter.
- Punctuation stays with a syllable, and doesn't count as a position unless it's all that a line has.
- A couplet's lines align position by position. Unequal lines are pointed out, and start level. The
  shorter one's empty positions are outlined, unless it has no syllables at all.
- Where a tone mark would touch another letter, as in "đình", the letters are set a little further
  apart, and the mark stays with its own vowel.
- The letter Eth (Ð), which text from the web often has for Đ, is brushed as Đ.

### A pair of strips

- Each line runs downward, centred on its own upright strip. The first hangs on the left, or on the
  right with "Start from the right".
- The dedication and the seals stand on each strip's outer side, and the dedication runs downward. The
  opening seal is at the head of the first strip, over the first line of a dedication that has several.
  The rest, or an only line, is low on the second, over the name and studio seals.
- A main word gets a headpiece, and is laid out on it as a lone word without seals. "Hang it" and the
  main word's direction apply to that paper alone. The other directions, the arrangement and the
  emphasis are hidden, and keep their values.
- While both lines are empty, the page says that strips need a couplet, and works as for one scroll.

### The size of the letters

- A paper gets the largest size that she can write at which everything fits inside her margins, with
  the dedication's lines broken as the next section allows. It's too small only if there's no such
  size. Both strips of a pair get the same size.
- On a scroll, the couplet's size is the main word's divided by the emphasis, and the dedication's is
  about half the couplet's. On strips, the dedication's is a quarter of the couplet's. None goes under
  her smallest size.
- A scroll's main word keeps its emphasis, so a paper that could only hold everything by shrinking the
  word further is too small.
- If the tallest letters on a piece would be over her largest size, they come down to just that size,
  where it fits. The other letters come down in proportion, but the seals don't. A largest size has no
  effect on a layout that's within it.
- If her largest size is under her smallest times the emphasis, a scroll's main word is written at her
  largest size, and the rest at her smallest. Layout says that the word has given up some of its
  emphasis. Papers and the size to cut are judged by that layout, so one can join or leave the list.
- The three sketches in Layout only show an arrangement, and ignore her brush sizes and margins.

### A dedication's lines

- Each line that's typed starts a new one. A long line is wrapped between syllables, and evened out.
- It usually wraps to the length of what it sits beside, or to 12 times its letter size if that's
  longer. If that doesn't fit, the lines are lengthened no more than is needed, as far as her margins,
  on each strip by itself.
- The lines are shortened only while the dedication is at her smallest size, since she doesn't want a
  syllable or two to a line. If every letter is as small as it can be, they may be uneven too.

### Which way a paper hangs

A scroll or a headpiece hangs as "Hang it" says. On Either way, these rules decide.

- A paper hangs the way on which its tallest letters are larger.
- If they're the same size both ways, it hangs the way with the greater fill. If that's equal too,
  it's upright.
- With a largest size, it hangs as it would with none, and is turned only if the writing doesn't fit
  that way. A paper that would be too small with no largest size goes by the two rules above, with its
  letters at her largest size.

### Choosing a paper

- The scroll, the strips and the headpiece each have their own list and their own chosen paper. Until
  she chooses one, the page takes the best fit.
- The best fit goes by the fills that are listed, which are those of the papers as they hang, within
  her largest size. A pair's fill is that of the fuller strip.
- The strips' best fit is picked among the listed papers that are at least twice as long as wide,
  and the headpiece's among those where the word is no smaller than the letters on the strips shown.
  If there are none of those, it's picked among them all.
- If the words outgrow a chosen paper, the page says so, and shows and prints the best fit.
- If a piece has no paper, the page says which, prints nothing, and offers a size to cut, up to 3 m.
  That size is worked out with every letter at its smallest, and with the dedication's usual wrapping.
  A strip is never cut wider than it's long. Cutting a scroll or a headpiece sets "Hang it" to
  Either way.
- A click on a paper, or on a size to cut, first enters any number that's being typed in My stall.
  It then chooses the paper that was pressed, even if that number has made it too small.

### My stall

- A refused number leaves the old one in force, and the message gives the range.
- The largest size is a whole number from 3 to 1000 mm, or is empty for no limit, as it is at first.
  While there's a limit, the note under the papers gives it.
- A largest size under her smallest is taken, so that she can change the two in either order. No
  paper is suggested until they agree, and the page says why.

### Printing

- She can print the preview, the guides or both, or one piece's guides alone. If that piece goes, the
  page goes back to printing it all.
- Guides letters the sheets' columns and numbers their rows outside the paper, as on a map, so that
  no name hides a syllable.
- On the printed preview, the map's labels are at least 6 pt for the usual ten papers. On much larger
  papers they can be smaller, since they'd otherwise run together.
- The printed preview spells out the words under its picture, up to 16 lines of the dedication, 3 for
  each line of the couplet and 2 for the main word. The picture and the guides always have them all.
- No notice on the screen is printed.

### Saving and Undo

- Each change to the words, the layout, the papers or the stall is saved, and can be undone.
- Next visitor clears the words and every chosen paper. The layout and the stall stay.
- Saved work that has no choice of strips or no largest size opens as one scroll, with no limit.
- If the saved work can't be read, the page shows the sample, with the usual margins, brush and
  papers. It says so, and asks her to check My stall. That stays, even after a reload, until she
  dismisses it.

## Limits

- **Ink can be taller than its size,** which is a capital's height above the baseline. At 150 mm, the
  P of "Phúc" is 184 mm from top to tail, and tone marks can add more.
- **A character that the alphabet lacks is set in the device's own type,** in a box of a fixed size,
  which is larger for a capital. A Hán character is set in type of its size, so its ink is a little
  smaller. Such ink isn't measured, so an unusual font or a pile of accents can stick out of the box.
- **Letters can come down past her largest size,** in rare cases. That happens where the dedication's
  lines are too long for the paper at just that size, and can't be shortened because it isn't at her
  smallest. The paper then gets the next size down that fits, and isn't turned to gain size.
- **A printed sheet's edge may cross a syllable,** since a main word is often wider than A4. The
  syllable is whole again once the sheets are taped.
- **Scripts that are written from right to left aren't supported.** Arabic letters, for one, are laid
  out unjoined, from left to right.
- **Two syllables can count as one.** `an~khang` takes one position in a couplet, and so do two
  syllables with only a zero-width space between them. A line of nothing but invisible characters
  takes one too.
- **A dedication of some hundreds of syllables can slow her typing.**
- **A sheet that's cut stays in her stock,** for later visitors too, until she removes it in My stall.
- **A run of edits in one field is one step of Undo.** So it can't bring back words that were typed
  and then wiped, if nothing else changed in between.
- **The work is saved in this browser alone,** and Undo's history ends at a reload. A number in My
  stall that's typed but not yet entered is lost on a reload. A browser that's killed can lose the
  last minute's work, and if two tabs save at the same instant, one change can be lost.

## What's proved, and what's only tested

What's proved holds for every input, and what's tested holds for the inputs that were tried. The
proofs start from what she has typed and chosen. They end at where each syllable and seal goes, and
which syllables each printed sheet has. Taking her input, drawing the result, saving, its warnings and
Undo are only tested, by reading the page back.

The proofs are about calls that return, so they don't rule out a panic, which the tests look for with
generated designs. They take Unicode's tables, and its division of text into letters with their
accents, from Stet's library. Below, a syllable's *cell* is the box that's kept for it on the paper.

**Syllables are never split, or separated from their tone marks.**
- It's proved that what she types is cut by the rules for syllables, and nowhere else. A space between
  two Vietnamese letters always parts them, unless a combining accent closes it up. No cut falls
  between two Vietnamese letters or before a combining accent. No character but a space is lost or
  changed, apart from a byte order mark at either end of a line, and no space is put where she typed
  none. Every letter and accent is among the shapes to be drawn.
- It's proved that a layout has each syllable once, in reading order. On one scroll, each part runs
  across or downward as she asked, and a dedication's columns start from the side that she chose.
- It's only tested that a headpiece runs the way that she asked, and that a dedication's columns on
  strips start from her side. So is which characters are digits, Hán, loose accents or rarer
  punctuation, and which of two syllables a bracket or a quote goes with. Placing each accent by its
  own vowel, with each tone mark clear of the other letters, is tested for every pair in the alphabet.

**A couplet's lines align, and unequal counts are pointed out without changing the words.**
- It's proved that on every paper that's suggested for a scroll, the two cells at each position line
  up, and have the same size, baseline and letter size. The first line comes before the second. The
  lines are judged unequal exactly when their counts differ, and pairing them adds, drops and moves
  no syllable.
- Passing the two lines to that judgment is only tested. So are the warnings that the page shows, its
  outlines of empty positions and its tone hints.

**Hung with their tops level, the two strips match, and each syllable and seal is on one piece.**
- It's proved that the strips are the same size of upright paper, and that each position has the same
  letter size and baseline on both, whatever dedication and seals either carries. Each line runs
  downward, and its cells are centred to half a millimetre. The dedication and seals are on the side
  that should face outward, with the opening seal over the dedication, and that over the other seals.
- It's proved that, taken together, the pieces have each syllable once and a space for each seal once.
  There's a headpiece just when strips have a main word. There are no pieces to print unless all have
  a paper.
- It's only tested which strip gets which seal and which lines of the dedication, how high those
  stand, that the headpiece is laid out as a lone word is, and how the pieces hang in the picture.

**A suggested paper holds everything, between her smallest size and her largest.**
- It's proved that on every suggested paper, and on every piece that's shown or printed, each syllable
  that she typed is given a size that she can write. Its cell has room for the box around each of its
  letters and tone marks. Each seal that she uses has a space of its size. The cells and the seal
  spaces are inside her margins, and none overlaps another.
- It's proved that each suggested paper is in her stock. Strips are upright, and the rest hang as she
  asked. The paper that's shown and printed is her choice if that's suggested, and otherwise the best
  fit.
- It's only tested that a capital is drawn at least as tall as its size, and that each letter's
  outline is inside its box, which is tried for the whole alphabet. Working out the fill and the size
  of the strips' letters, by which the best fits are chosen, is only tested too.

**No paper is wrongly called too small, and hung the same way, a paper that's at least as wide and as
tall never gets smaller letters.**
- It's proved that, given words and a size that she can write, a paper is suggested if it holds the
  scroll or the headpiece with every letter at its smallest and the usual wrapping. It's suggested for
  strips if they fit with that wrapping at any size that she can write. They get at least the largest
  such size, up to a capital as tall as the paper.
- Other lengths of line are only tested, and so is growing a scroll's or a headpiece's letters. Random
  scrolls and strips are compared with trying every size and every length of line, and are put on ever
  larger papers. Short dedications are broken in every possible way. What fits is judged by the page's
  own spacing.
- It's only tested that the tallest letters of a scroll or a headpiece come down to just her largest
  size, with the rest in proportion, and that a layout within that size doesn't change.

**Either way loses no paper to Upright or Sideways, and with no largest size, never has smaller
letters.**
- It's proved, for a scroll and a headpiece, that a paper is listed just when the page can lay the
  writing out on it in a way that she allows, and that it gets that way's own layout. With no largest
  size, no way that she allows has taller letters than its tallest.
- It's only tested that the smaller letters are no smaller either, how a tie is settled, and that a
  largest size doesn't turn a paper. Random scrolls are compared with what Upright and Sideways list.

**A click on a paper never chooses a different one.**
- This is only tested, in Chromium. Each listed paper is pressed, by mouse and by finger, while a
  number that she has typed changes the lists.

**The guides cover each piece at full size.**
- It's proved that every millimetre of the paper falls on one of the sheets, and that each sheet is
  given just the syllables whose cells fall on it, even in part.
- It's only tested that a sheet draws those to scale, with the margins and the seals, which pieces are
  printed, and how many pages they take. So is that the preview stays inside its page, since a browser
  would otherwise shrink the guides. The map's labels are measured on every mix of the usual papers.
- The sample's preview is printed to PDF, as one page of A4 and of Letter, and its whole printout as
  7 pages while a notice shows. Other page breaks, and the printed scale, were checked by hand in
  Chromium's PDFs, and not on a real printer.

## Working on it

    stet prove --thorough
    stet test --thorough --scripts    # some tests need Chromium
    stet release --scripts            # writes the site to site/dist

The code is in site/src, where the files with the rules have no vars or views. To read the claims,
start with `proposal`, which joins a design to the pieces that are shown.

| Job | Files |
|-|-|
| What's saved, and the ranges of its numbers | `design`, `papers`, `range` |
| Cutting text into syllables, and comparing two lines | `syllables`, `couplet`, `accents` |
| The letters, from the strokes in alphabet.txt | `stroke`, `alphabet` |
| Building and measuring a syllable | `closing_up`, `sign`, `brush`, `clearance`, `measuring` |
| Spacing lines, and wrapping a dedication | `geometry`, `block`, `lines`, `paragraph`, `dedication`, `room` |
| What's to be written, on which piece, and where it ends up | `script`, `shares`, `layout` |
| Fitting a scroll or a headpiece to a paper | `arrangement`, `scroll_draft`, `scroll_place`, `scroll_fit`, `hanging` |
| Fitting a pair of strips to a paper | `strip_draft`, `strip_place`, `strip_fit` |
| Listing papers, and choosing among them | `suggestion`, `offer`, `proposal` |
| Dividing a guide among printed sheets | `tiling`, `sheets` |
| Hanging the pieces in one picture, and sizing the map's labels | `wall`, `labels` |
| The page's state, with saving and Undo | `desk` |
| The page and its panels | `app`, `toolbar`, `words_panel`, `layout_panel`, `stall_panel`, `papers_panel`, `stage` |
| The panels' parts | `pairing`, `phrasebook`, `phrases`, `choice`, `number_fields`, `paper_button`, `wording` |
| Drawing and printing | `ink`, `scroll`, `guide`, `measurements`, `print_dialog`, `printout` |

A rule is tested beside its file, so the tests of `hanging.stet` are in `hanging.tests`. A scroll's three
steps are tested together in `scroll_fit.tests`, and the example above is in `app.tests`. Four test
files stand alone. `slow_fit` compares both ways of fitting with trying every size, `samples` has the
shared inputs, `driving` works the page, and `reading` reads it back. The scripts in test/ run the
built site in Chromium.

The page uses Stet's look, tabs, dialog, tooltips, icons, data_table, zoomable and undo. It leaves
out these parts:
- combobox, since a visitor picks a word by seeing it brushed, and a new paper is two numbers;
- menus, since no choice has more than four options, and they all stay in view;
- toasts, since each warning has to stay for as long as it's true;
- panes, since the columns rearrange themselves for a tablet or a phone;
- shortcuts, since the browser's own keys already print, and undo typing in a field.
