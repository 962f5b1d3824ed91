# Reviews

## 2027-01-08, at 360848b

Three bugs, each seen in Chromium. None gives a wrong offset or size, or loses work.

### Bugs, worst first

**1. After a suggested order, the Declaration can be C that doesn't compile, with no warning.**

- Input: from the first sample, paste this. Mark `actual` as busy, tick "Busy fields first", press
  "Use this order", and open the Declaration.

      struct port {
      	enum link { DOWN, UP } wanted;
      	void *owner;
      	enum link actual;
      };

- Right answer: C that compiles, or words that say why there's none, as for a repeated name. The
  text is there to be pasted over the struct in her header, and the page chose this order itself.
- What it did: it gave `enum link actual;` above `enum link { DOWN, UP } wanted;`, and said nothing.
  gcc takes the pasted text, and refuses this one: "field 'actual' has incomplete type".

**2. An order can be offered "for fewer straddles" when it has just as many.**

- Input: from the first sample, paste
  `struct t { u8 mac[6]; u64 a; u64 b; u64 hits; u64 c[8]; u32 q[6]; };`. Pin `mac`, and mark `mac`,
  `hits` and `q` as busy. Leave the box clear.
- Right answer: not this offer. README.md says that straddles are compared per record, and that the
  two machines count alike. Now they're 16/68 on Heron plus 17/34 on Wren, which is 50/68. In the
  offered order they're 18/68 plus 16/34, which is 50/68 too. Both sizes stay at 120 bytes.
- What it did: it said "Move 1 field for fewer straddles", over "16 → 18" for Heron and "17 → 16"
  for Wren. So she'd send a patch that gains nothing. It's rare: one of 20,000 drawn records.

**3. "4,096" is refused if the browser's language is German, French or Brazilian Portuguese.**

- Input: with the browser in German, type `4,096` as the size of `route` on Heron in the first
  sample, or `1,000,000` as the copies.
- Right answer: 4,096 and a million, as in English. README.md says "Commas are allowed, as in
  4,096", and the page writes its own numbers that way in every language.
- What it did: it refused the size with "A size is from 1 to 9,999 bytes.", and refused the copies
  too. `4.096` is also refused. Plain digits work.

### For the owner to decide

README.md names each of these gaps. I tried them, and they could hurt.

- **Fields that share a body come back as different types.** With no edit at all,
  `struct stats { u64 n; } rx, tx, *last;` gives `struct { u64 n; } tx;` and
  `struct { u64 n; } *last;`. The layout is right, but gcc now refuses `p->tx = p->rx`. Should they
  keep their type, or the tab warn?
- **A project's own attribute after an inner body is taken for a name.** In
  `u8 k; struct { u8 a; u32 b; } PACKED; u8 z;`, there's a field called PACKED at 4, and `z` is at
  12. If that macro packs, they're at 1 and 6. Should the page ask about such a word?
- **Every enum is a u32,** even `enum { BIG = 1ULL << 40 } e;`, which gcc makes 8 bytes. Nothing
  warns. Should one with its constants in view be asked about?
- **The offer for fewer straddles isn't exact, even with five fields.** For
  `u16 a[4]; void *b; u32 c; void *d[3]; u8 e[16];`, with `a` and `e` busy, nothing is offered, though
  e, b, a, c, d has 2% fewer. An order with fewer was missed in 7 of 2,210 tight records.

### What was tried, and held

- The 2,995 structs of Linux's user-space headers were read. 775 were refused in words. The rest
  gave a Declaration that kept every comment through edits and a shuffle, and gcc agreed with
  Heron's offsets for the 1,308 that asked nothing and whose headers compile alone.
  slow/against_gcc.py passes.
- Suggestions for 4,000 records of up to six fields, with the box ticked and clear, were compared
  with every order. Each tighter or busy-first offer had the fewest bytes, moves and straddles.
- With the box ticked, a far longer search beat none of 300 records of 9 to 20 fields with
  line-aligned locks, and the search was never cut short on 300 of up to 64 usual fields.
- In Chromium, the offsets, sizes, records per page and straddles of 40 odd records matched a plain
  model, and their suggestions kept the rules. 64 of the largest fields, with a billion copies, gave
  the right sizes.
- Also in Chromium: double clicks, Undo's keys in the paste dialog, pasting twice, comments that
  look like C, two tabs, a link over unshared work and then Undo or Back, links that break the
  limits, a saved record cut short, full storage, and 200 random steps.
- Not tried: another browser, or a real phone.
