# Reviews

## 2027-01-08, at d406e0b

I drove the built page in Chromium: the ticket's first six cases, odd numbers in My stall, typing
through an input method, two tabs, Undo after Next visitor, full and damaged storage, a dedication of
1,000 syllables, a 3 m paper, and the pages and scale of PDFs on A4 and Letter. I also compared 12,000
designs made of the book's words with and without a largest size, and tried the scroll's sizes one by
one against those that the page picks. No size was outside her brush sizes, and no layout that was
within the limit changed. I had no real printer.

### Bugs

Each starts from a fresh page, with no largest size.

**1. A paper that holds the scroll is called too small, with a short dedication.**
- Input: pick "Đức" from the book, and type the dedication `Kính tặng cha mẹ nhân dịp xuân Đinh Mùi`.
  In Layout, set Dedication to Downward.
- Right: 25 × 70 cm is listed. Raise Smallest size from 10 to 11, and the page itself lists it, with
  letters of 11–59 mm, all of which she can write at 10. README.md allows such a refusal on a scroll
  only for "some 30 syllables or more on one typed line", and this has 9.
- Seen: "Too small: 20 × 30 cm, 25 × 70 cm." If that's her only paper, the page says "None of your
  papers holds all of this", offers a sheet to cut, and can't print.

**2. A scroll's letters stop short of filling the paper, so a larger paper can get smaller ones.**
- Input: pick "Nhẫn" from the book, and type the dedication `Kính tặng ông bà nội nhân dịp mừng thọ tám`.
  In Layout, choose Beside.
- Right: the word on 60 × 30 cm is at least as large as on 40 × 30 cm, which fits inside it. README.md
  says that with no limit the letters grow to fill the paper.
- Seen: 40 × 30 cm has 10–59 mm, and 60 × 30 cm has 10–54 mm.
- The loss can be larger. Pick "Lộc", type `Thân tặng gia đình anh Nguyễn Văn Thành`, and choose Between,
  with the dedication downward. On 40 × 40 cm the word is 59 mm, though by the page's own layout rules
  79 mm fits. Add a 40 × 41 cm paper, and that gets 82 mm.

### For the owner to decide

README.md names these gaps, or one close to them. I saw each, and each could cost her a sheet.

- **Ink can be well over her largest size.** At 150 mm on 69 × 138 cm, the P of "Phúc" is 184 mm from
  top to tail, a J is 194 mm, and "Ấn" with its marks is 242 mm. Is the limit on the size or the stroke?
- **A largest size can take a paper away,** where the ticket asks only for more bare paper. Pick "Thọ"
  as strips, with the dedication `Kính tặng ông bà nội nhân dịp mừng thọ tám mươi tuổi chúc ông bà luôn
  mạnh khỏe sống lâu vui` on one line. 30 × 60 cm is the best fit at 38 mm, and "too small" with a limit of 30.
- **Letters can come down well past the limit,** with no word of why, and the dedication needn't be long.
  Type the sample's on one line, and choose Beside, a downward dedication and 40 × 40 cm. The word is
  65 mm, and with a limit of 60 it's 53 mm.
- **A limit can seem to be set when it isn't.** Choose 69 × 138 cm and type 150, without Enter. Printed
  from outside the page, as I did to PDF, the word is 272 mm. The page's own Print is right. Or type
  `150mm` and click Next visitor: the refusal goes with the panel, and there's still no limit.
- **Damaged saved work drops her limit without a word,** along with her margins and papers.
- **A pasted zero-width space hides unequal lines.** With one in place of the second space,
  `Xuân an khang` against `Niên thịnh` gives "Both lines have 2 syllables."

## 2027-01-08, a second look, at de99b07

I drove the built page in Chromium, where the review above hadn't been. The code is the same, so its
bugs 1 and 2 still stand, and mine are numbered on from them. These showed nothing wrong:

- About 1,300 random edits, Undos and paper choices. No brushed letter or seal crossed a margin or
  another, and every cut sheet was taken. Along the way, 161 pages matched a fresh load of the same
  work, 126 with no limit matched the build from before this ticket, and 116 PDFs had the promised pages.
- The printed map's labels on 230 mixes of the usual papers: 6.2 pt or more, with none cut off or touching.
- Work saved by two older builds, and an old tab left open beside a new one.
- Paper sizes with a decimal comma, a phone's and a tablet's screen, dark mode, printing with a dialog
  open, and Measurements with 185 rows.

I also checked the tone marks of 14,555 made-up syllables for touching other strokes (see the last
item below). I had no real printer or touch screen, and no font for Hán characters.

### Bugs

Each starts from a fresh page.

**3. Clicking one paper chooses another, straight after typing a number in My stall.**
- Input: in My stall, type `12` over Smallest size. Without pressing Enter, click 30 × 60 cm in the list.
- Right: 30 × 60 cm is chosen. It's listed both before and after the change, and it's what she gets if
  she presses Enter first.
- Seen: 35 × 100 cm is chosen and saved, with no warning, and Print offers 11 pages of guides for it.
  An emulated tap does the same, and so does a Top margin of `120`. A click on 45 × 120 cm is lost
  instead, and the page stays on 30 × 60 cm.

**4. A paper is called too small for a dedication of short lines, yet holds it with a syllable more.**
- Input: keep the sample couplet, type the main word `Hiếu`, and type this dedication:

      Công cha như núi Thái Sơn
      Nghĩa mẹ như nước trong nguồn chảy ra
      Một lòng thờ mẹ kính cha
      Cho tròn chữ hiếu mới là đạo con

- Right: 40 × 40 cm is listed. Lengthen the main word to `Hiếu Thảo`, and the page itself lists it, with
  letters of 10–50 mm. README.md allows such a refusal on a scroll only for "some 30 syllables or more
  on one typed line", and the longest here has 8.
- Seen: "Too small: 20 × 30 cm, 30 × 40 cm, 40 × 40 cm." This is like bug 1, but raising Smallest size
  (I tried 11 to 16) doesn't bring the paper back, so try both inputs on any cure.

### For the owner to decide

- **Undo can't bring back words that were typed and then wiped.** Type a dedication, print it, and then
  select it all and delete it. Undo gives the sample's dedication, and Redo gives the empty field. Edits
  to one field are one step until something else changes, even across a print.
- **A sheet that's cut for one visitor stays in her stock,** which README.md doesn't say. With a smallest
  size of 60, take "Cut a sheet of 76 × 155 cm". The next visitor's "Phúc" is then put on 76 × 155 cm,
  as a paper that she has.
- **A name in Arabic is laid out backwards, with no warning.** `محمد` is right in the field, but on the
  scroll its letters are unjoined and run from left to right.
- **Two small flaws in tone marks.** In `gia đình` and `Vì`, the brushed grave runs into the letter before
  it. In the printed preview's spelled-out words, the top is shaved off a capital's second accent, as in
  `Ổn`. That was slight in the PDF, and may depend on the device's fonts.
