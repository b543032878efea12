# Reviews

## 2027-01-08, at d406e0b

I drove the built page in Chromium: the ticket's first six cases, odd numbers in My stall, typing
through an input method, two tabs, Undo after Next visitor, full and damaged storage, a dedication of
1,000 syllables, a 3 m paper, and the pages and scale of PDFs on A4 and Letter. I also compared 12,000
designs made of the book's words with and without a largest size, and tried the scroll's sizes one by
one against those that the page picks. No size was outside her brush sizes, and no layout that was
within the limit changed. I had no real printer.

### Bugs

Each starts from a fresh page, with no largest size.

**1. A paper that holds the scroll is called too small, with a short dedication.**
- Input: pick "Đức" from the book, and type the dedication `Kính tặng cha mẹ nhân dịp xuân Đinh Mùi`.
  In Layout, set Dedication to Downward.
- Right: 25 × 70 cm is listed. Raise Smallest size from 10 to 11, and the page itself lists it, with
  letters of 11–59 mm, all of which she can write at 10. README.md allows such a refusal on a scroll
  only for "some 30 syllables or more on one typed line", and this has 9.
- Seen: "Too small: 20 × 30 cm, 25 × 70 cm." If that's her only paper, the page says "None of your
  papers holds all of this", offers a sheet to cut, and can't print.

**2. A scroll's letters stop short of filling the paper, so a larger paper can get smaller ones.**
- Input: pick "Nhẫn" from the book, and type the dedication `Kính tặng ông bà nội nhân dịp mừng thọ tám`.
  In Layout, choose Beside.
- Right: the word on 60 × 30 cm is at least as large as on 40 × 30 cm, which fits inside it. README.md
  says that with no limit the letters grow to fill the paper.
- Seen: 40 × 30 cm has 10–59 mm, and 60 × 30 cm has 10–54 mm.
- The loss can be larger. Pick "Lộc", type `Thân tặng gia đình anh Nguyễn Văn Thành`, and choose Between,
  with the dedication downward. On 40 × 40 cm the word is 59 mm, though by the page's own layout rules
  79 mm fits. Add a 40 × 41 cm paper, and that gets 82 mm.

### For the owner to decide

README.md names these gaps, or one close to them. I saw each, and each could cost her a sheet.

- **Ink can be well over her largest size.** At 150 mm on 69 × 138 cm, the P of "Phúc" is 184 mm from
  top to tail, a J is 194 mm, and "Ấn" with its marks is 242 mm. Is the limit on the size or the stroke?
- **A largest size can take a paper away,** where the ticket asks only for more bare paper. Pick "Thọ"
  as strips, with the dedication `Kính tặng ông bà nội nhân dịp mừng thọ tám mươi tuổi chúc ông bà luôn
  mạnh khỏe sống lâu vui` on one line. 30 × 60 cm is the best fit at 38 mm, and "too small" with a limit of 30.
- **Letters can come down well past the limit,** with no word of why, and the dedication needn't be long.
  Type the sample's on one line, and choose Beside, a downward dedication and 40 × 40 cm. The word is
  65 mm, and with a limit of 60 it's 53 mm.
- **A limit can seem to be set when it isn't.** Choose 69 × 138 cm and type 150, without Enter. Printed
  from outside the page, as I did to PDF, the word is 272 mm. The page's own Print is right. Or type
  `150mm` and click Next visitor: the refusal goes with the panel, and there's still no limit.
- **Damaged saved work drops her limit without a word,** along with her margins and papers.
- **A pasted zero-width space hides unequal lines.** With one in place of the second space,
  `Xuân an khang` against `Niên thịnh` gives "Both lines have 2 syllables."
