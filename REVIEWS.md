# Reviews

## 2027-01-08, at 360848b

Three bugs, each seen in Chromium. None gives a wrong offset or size, or loses work.

### Bugs, worst first

**1. After a suggested order, the Declaration can be C that doesn't compile, with no warning.**

- Input: from the first sample, paste this. Mark `actual` as busy, tick "Busy fields first", press
  "Use this order", and open the Declaration.

      struct port {
      	enum link { DOWN, UP } wanted;
      	void *owner;
      	enum link actual;
      };

- Right answer: C that compiles, or words that say why there's none, as for a repeated name. The
  text is there to be pasted over the struct in her header, and the page chose this order itself.
- What it did: it gave `enum link actual;` above `enum link { DOWN, UP } wanted;`, and said nothing.
  gcc takes the pasted text, and refuses this one: "field 'actual' has incomplete type".

**2. An order can be offered "for fewer straddles" when it has just as many.**

- Input: from the first sample, paste
  `struct t { u8 mac[6]; u64 a; u64 b; u64 hits; u64 c[8]; u32 q[6]; };`. Pin `mac`, and mark `mac`,
  `hits` and `q` as busy. Leave the box clear.
- Right answer: not this offer. README.md says that straddles are compared per record, and that the
  two machines count alike. Now they're 16/68 on Heron plus 17/34 on Wren, which is 50/68. In the
  offered order they're 18/68 plus 16/34, which is 50/68 too. Both sizes stay at 120 bytes.
- What it did: it said "Move 1 field for fewer straddles", over "16 → 18" for Heron and "17 → 16"
  for Wren. So she'd send a patch that gains nothing. It's rare: one of 20,000 drawn records.

**3. "4,096" is refused if the browser's language is German, French or Brazilian Portuguese.**

- Input: with the browser in German, type `4,096` as the size of `route` on Heron in the first
  sample, or `1,000,000` as the copies.
- Right answer: 4,096 and a million, as in English. README.md says "Commas are allowed, as in
  4,096", and the page writes its own numbers that way in every language.
- What it did: it refused the size with "A size is from 1 to 9,999 bytes.", and refused the copies
  too. `4.096` is also refused. Plain digits work.

### For the owner to decide

README.md names each of these gaps. I tried them, and they could hurt.

- **Fields that share a body come back as different types.** With no edit at all,
  `struct stats { u64 n; } rx, tx, *last;` gives `struct { u64 n; } tx;` and
  `struct { u64 n; } *last;`. The layout is right, but gcc now refuses `p->tx = p->rx`. Should they
  keep their type, or the tab warn?
- **A project's own attribute after an inner body is taken for a name.** In
  `u8 k; struct { u8 a; u32 b; } PACKED; u8 z;`, there's a field called PACKED at 4, and `z` is at
  12. If that macro packs, they're at 1 and 6. Should the page ask about such a word?
- **Every enum is a u32,** even `enum { BIG = 1ULL << 40 } e;`, which gcc makes 8 bytes. Nothing
  warns. Should one with its constants in view be asked about?
- **The offer for fewer straddles isn't exact, even with five fields.** For
  `u16 a[4]; void *b; u32 c; void *d[3]; u8 e[16];`, with `a` and `e` busy, nothing is offered, though
  e, b, a, c, d has 2% fewer. An order with fewer was missed in 7 of 2,210 tight records.

### What was tried, and held

- The 2,995 structs of Linux's user-space headers were read. 775 were refused in words. The rest
  gave a Declaration that kept every comment through edits and a shuffle, and gcc agreed with
  Heron's offsets for the 1,308 that asked nothing and whose headers compile alone.
  slow/against_gcc.py passes.
- Suggestions for 4,000 records of up to six fields, with the box ticked and clear, were compared
  with every order. Each tighter or busy-first offer had the fewest bytes, moves and straddles.
- With the box ticked, a far longer search beat none of 300 records of 9 to 20 fields with
  line-aligned locks, and the search was never cut short on 300 of up to 64 usual fields.
- In Chromium, the offsets, sizes, records per page and straddles of 40 odd records matched a plain
  model, and their suggestions kept the rules. 64 of the largest fields, with a billion copies, gave
  the right sizes.
- Also in Chromium: double clicks, Undo's keys in the paste dialog, pasting twice, comments that
  look like C, two tabs, a link over unshared work and then Undo or Back, links that break the
  limits, a saved record cut short, full storage, and 200 random steps.
- Not tried: another browser, or a real phone.

## 2027-01-08, a second look, at 0e8c0dc

This looked where the review above didn't. The code is the same, so that review's bugs stand. There
are two more, both small, both in how the page is drawn, and both seen in Chromium. I found no wrong
offset, size or price, no panic, and no lost work.

### Bugs, worst first

**1. In high contrast, the byte maps don't show where a field or a hole starts and ends.**

- Input: open the first sample with forced colors on, as under Windows' contrast themes. I used
  Chromium's emulation of `forced-colors: active`, both light and dark.
- Right answer: each field's and hole's bytes can be told apart, and so can the straddles. SPEC.md
  says "Byte maps show the holes and which busy fields straddle a cache line".
- What it did: each map has only names and numbers on a blank ground, with no edges or hatching.
  `address` has no outline on Heron, and all 85 tiles have the same blank face, though it straddles
  in 43. The legend's swatches for "Wasted bytes" and for a straddle are blank. In the dark theme,
  the title reads "Where the Goes". The figures and sentences are still right.

**2. On a narrow phone, one long name hides the numbers of the whole Offsets table.**

- Input: on a screen 360 pixels wide, paste
  `struct s { u8 a; u8 sysctl_icmp_ignore_bogus_error_responses; u32 z; };`, and scroll the Offsets
  table sideways. That name has 40 characters, which the name's box allows too.
- Right answer: every offset, size and padding can be scrolled into view, as with shorter names.
- What it did: the names' column is wider than the table's box, and stays put, so the numbers pass
  beneath it. At most a digit peeps out at the left edge, and Wren's never do. With a name of 32
  characters, or a screen of 390 pixels, each column can be reached.

### For the owner to decide

README.md describes each of these. I tried them, and they could hurt.

- **A change of line size can drop members from the Declaration.** Paste
  `struct q { u32 id; struct { u64 head; u64 tail; } ____cacheline_aligned; };`, and give Wren
  64-byte lines. The inner struct becomes `head_type head;`, with a comment of its numbers. `tail`
  is gone, nothing warns, and she edited no field. It's settled that the alignment is read at the
  paste. Should the text stay even so, or the tab warn?
- **A comment that runs on to a second line is given to the next field.** Paste this, and use the
  suggested order. `u8 flags;` lands between the comment's halves, so the warning seems to be about
  `flags`. Should a comment that's lined up under a field's own stay with that field?

      struct t {
      	u8 state;	/* Never change this */
      			/* without the lock. */
      	u64 id;
      	u8 flags;
      	u64 hits;
      };

- **Widening a signed field makes it unsigned.** Paste `struct t { u8 a; s16 delta; };`, and set
  `delta`'s sizes and alignments to 4. The Declaration has `u32 delta;`, which compiles, and can't
  be negative. Should a field that's written afresh keep its sign?
- **A link has names from structs that were pasted earlier.** Paste
  `struct t { struct unreleased_chip c; u8 k[SECRET_LEN]; };` and answer, then paste
  `struct p { u8 a; };`, and copy the link. It holds `struct unreleased_chip` and `SECRET_LEN`, with
  their numbers, though the page shows neither. Should a link have only the answers that are in use?
- **One line-aligned lock can double the patch, even with 17 fields.** For the struct below, the
  offer is "Move 9 fields", for 320 and 256 bytes. Four moves give the same: `lock` to the start,
  `n` after `a`, `p` after `c`, and `l` after `d`. Of 376 drawn records with 10 to 30 fields and one
  to three locks, at least 86 were offered three or more needless moves. The worst had 18 for 4.

      struct t { u16 a; void *b[2]; u16 c[6]; void *d[16]; u16 e; u32 f; u32 g; u16 h; u32 i[16];
        void *j; u64 k[6]; u8 l; void *m; u32 lock ____cacheline_aligned; u16 n; u64 o; u32 p; };

### What was tried, and held

All of it was on the built page, in Chromium.

- 750 drawn records, with drawn line sizes, page sizes and copies, at three window widths, matched a
  plain model. That covered the prices and warnings of "One more field", the memory that an offer
  frees, the tiles, and the column in which each byte is drawn, in later records and previews too.
- 1,245 records of 7 to 12 free fields, with pins, locks and odd shapes, and the box ticked or
  clear, all got the fewest bytes that an exact search found. The 341 such offers with seven or
  eight free fields had the fewest moves.
- On 712 records of up to 64 fields, with locks and page-sized alignments, a key took at most 0.2 s.
- A struct with 380 KB of comments was pasted, copied back exactly and shared by link. Also tried:
  CRLF, emoji, form feeds and NUL in the text, bodies nested 3,000 deep, and a header of 1 MB.
- Undo in the middle of a drag, a drag while typing or previewing, typing through an IME, changing
  the text after answering its questions, the slider as a record grows and shrinks, and a tab that
  was frozen, or left and gone back to, while another tab edited.
- The first review's third bug is also there in Spanish and Russian. In none of the seven languages
  that I tried is "4,000" taken for 4.
- Not tried: another browser, a real phone, or a screen reader.
