# Where the Padding Goes

This page shows where a C struct wastes memory. It lays a record's fields out for two invented
machines, and shows each field's offset, the padding between fields, and which busy fields straddle
a cache line. It also says what one more field would cost, and suggests a tighter order. The
machines start as Heron, which has 64 bits, and Wren, which has 32.

It's written in Stet, whose pages are experimental, and it runs in your browser with no server of
its own. To start it, run this in the project's folder, and open http://127.0.0.1:8080.

    stet run --watch

## An example

Say that a struct exists a million times in memory, and you want to add a `u16` to it. Start from
the record that the page first shows.

1. **Paste the struct.** Press "Paste a struct", enter this, and press "Show its fields".

       struct job { u8 state; void *owner; u16 tries; u64 due; u32 id; };

   It takes 40 bytes on Heron and 24 on Wren, so their memory pages hold 204 and 170 of it.

2. **Price one more field.** The "One more field" panel has `u16` chosen already. At the end, that
   field is free on Heron, and costs "+4 bytes, +3.8 MiB" on Wren. After `tries`, it's free on both,
   since it fits in padding. Don't add it for now.

3. **Take the tighter order.** The page offers "Move 2 fields for a tighter record". That takes
   Heron to 24 bytes, which frees 15.4 MiB, and Wren to 20, which frees 3.8 MiB. Press "Use this
   order".

4. **Copy the Declaration.** Open the "Declaration" tab, and press its button to copy this text. If
   there were anything to check in it, a note above it would say so, but here there's none.

   ```c
   struct job {
   	u8 state;
   	u16 tries;
   	u32 id;
   	void *owner;
   	u64 due;
   };
   ```

## What you can rely on

### What is proved

These hold for every record. The proofs cover the calculations. They don't show that the page gives
those the right input, or draws their answers rightly, or that they never panic.

- Fields never overlap, and each has all of its bytes inside the record. Fields plus padding equal
  the total size exactly.
- Each field starts on the first free multiple of its alignment. It's aligned in every record of an
  array, and not just the first.
- The number of records per page is the most that fit. The memory for all the copies is the fewest
  whole pages that hold them, if a page holds only whole records or part of one large one. A smaller
  record never takes more.
- A field is said to straddle just when its first and last bytes are in different cache lines. For
  each busy field, the number of a page's records in which it straddles is exact.
- The byte map shows each byte of the record once, in order, as part of the right field, hole or
  tail padding. Each row has the right address and is in the right cache line, which is drawn once.
- "One more field" never picks a place among the pinned fields, and no other free place makes the
  two machines' sizes add up to less. A new field never makes a record smaller.
- Adding, removing or dragging a field leaves the others as they were: in order, pinned or free, and
  with their pasted text and comments. The field lands where it was put. Pinning changes only how
  many are pinned.
- Once a struct has been read, putting its fields in the record keeps the machines, the copies and
  the "Busy fields first" box. A field is busy just if one of that name was, and pins stay as far as
  the leading names are unchanged.
- The record that's put in a link has each of your answers that the C reader says its fields' text
  asks for, and no other. It's otherwise unchanged.

### What is checked at run time

- The searches for an order aren't proved. A proved check looks at their answer on every call, and
  your own order or a sorted one stands in if it fails. So a suggested order leaves the pinned
  fields alone, is never larger on either machine, and has exactly the same fields, with their text.
- With "Busy fields first" clear, the same check sees that the two sizes add up to no more than if
  the free fields were sorted by either machine's alignments, unless sorting would make the record
  larger on one machine.
- With that box ticked, it sees that an offered order has the unpinned busy fields first. If they
  aren't first yet, there's always an offer where just moving them up, in their present order, would
  make the record larger on neither machine.
- The Declaration pastes back, with the answers that come filled in, as the same names, counts,
  sizes and alignments in the same order. The page's own reader checks that each time, and no text
  is given if it fails. Nothing checks that the text compiles.
- A record has at most 64 fields, each with its own id, and no more pins than fields. That's checked
  when it's edited, loaded or opened from a link.

### What is only tested

- That a suggestion is the best order, or close to it, is only tested, and so is "No order is
  tighter". A long record can miss the best.
- Comparing the straddles of two orders, or of two places for a new field, is only tested.
- Reading C is only tested, and so are the Declaration's comments, signs and notes.
- All that the page draws is only tested, and so are its boxes, Undo, saving and opening a link.

[The tests](#the-tests) are described below, with how close a suggestion comes. [Limits](#limits)
has the known faults.

## The rules

### Editing a record

- Edit a field's count, size or alignment, and both byte maps follow. Drag a row by its handle to
  move it.
- The flame marks a field as *busy*, which means that it should stay within one cache line.
- The pin fixes a field and those above it in place, and the others are *free*. A field that's
  dragged in among the pinned ones is pinned, and one that's dragged out is freed.
- "One more field" says what a new field would cost at the end, and where it would cost least. It
  names each busy field that would straddle in a larger share of the records.
- The buttons from `u8` to `pointer` fill in sizes for a 64-bit machine on the left and a 32-bit one
  on the right, whatever the machines are called.
- Click a machine's line and page sizes to change them, or to rename the machine.
- While a size, a count or the copies are anything but a whole number within the limits, a sentence
  beside the box gives them. The figures are for the number from before the edit, which comes back
  when the box is left, and "One more field" adds nothing. Commas are allowed, as in 4,096, but not
  in every browser's language (see [Limits](#limits)).

### The layout and its maps

- A record is aligned as its strictest field is, and is padded to a multiple of that.
- Only an array's start is aligned, as with C's `_Alignas`. A field takes size × count bytes, so
  sixteen u32s that start on a cache line take 64. (The owner decided this.)
- Records lie end to end from the start of a page, and none is split between pages. One that's
  larger than a page takes whole pages of its own.
- The tiles under a map are the records in one page. A field that's safe in the first record can
  straddle in the third, so click a tile, or use the slider, to map that one.
- Straddles are compared per record, and the two machines count alike, whatever their page sizes. A
  field straddles once, however many lines it touches.
- In high contrast, a field is an outline, wasted bytes are hatched, and a field or a tile that
  straddles is filled. The chosen tile has a ring.
- A tab gives the layout as text for a commit message. Each of its columns is as wide as its longest
  entry, and at least six.

### The suggested order

The suggestion says which fields to move, and the memory and straddles that would follow. It names
the fields that would straddle more often. You can preview it or use it.

- **How it's chosen.** Bytes come first, and "tighter" goes by the sum of the two machines' sizes.
  Among equally small orders, the page takes the one with the fewest moves, and only then the one
  with the fewest straddles. With up to eight free fields that choice is exact, and with more it may
  miss the fewest of either. If the search for bytes runs out of steps, the page says that a tighter
  order may exist. (The owner decided that a short patch comes before straddles.)
- **Where no smaller order is found,** the page looks for fewer straddles, and then for fewer moves.
  A short patch can leave straddles that more moves would cure, so using a tighter order may bring
  such an offer. From about 30 free fields, that offer has time for only a move or two, so using it
  may bring another.
- **An order that frees no memory is still offered,** since it makes room for the next field. After
  "frees 0 B", and after a new field's "+0 B", the page gives the first reason that's true: as many
  records fit in a page, each takes as many pages, or all the copies take as many pages. (The owner
  decided this.)
- **While "Busy fields first" is ticked,** the page chooses in the same way, but only among orders
  that have the free busy fields before all the other free ones. So the offer needn't be as tight as
  with the box clear, or as sorting by alignment. If the busy fields aren't first yet, the offer is
  to put them there, even if that saves no bytes or adds straddles.
- **The box never brings a larger record.** If nothing is offered, the panel says why: no such order
  is tighter, every one is larger on a machine, or there were too many to try. With the first
  sample, every one is larger once its tighter order has been used. (The owner decided this.)
- **Ticking or clearing the box** is one Undo step, and moves no field. The tick is part of the
  record, so it outlasts a reload and travels in a link. Samples, and links and saved records from
  before there was a box, have it clear. An empty record has no suggestion's panel, and so no box.

### Pasting a struct

A paste is one `struct name { … };`, with any comments around it. It replaces the record's name and
fields as one Undo step. [What is proved](#what-is-proved) says what it keeps.

| What's read | As |
|-|-|
| `char`, `bool`, `_Bool` | u8 |
| `short` | u16 |
| `int`, any enum, `atomic_t` | u32 |
| `long long` | u64 |
| `long`, `size_t`, and any pointer, even to a function or an array | pointer |
| `u32`, `s32`, `__u32`, `__s32`, `__le32`, `__be32`, `uint32_t`, `int32_t` | u32, and likewise for 8, 16 and 64 |
| `signed`, `unsigned`, `const`, `volatile`, `__rcu`, `__user`, `__iomem` | no change of size |
| `u8 a, *b, c[2][3];` | three fields, the last with count 6 |
| `16`, `0x10`, `020`, `0b10000`, `16UL` | a plain number, as in C |
| `__aligned(N)` or `____cacheline_aligned` after a field | its alignment, raised to N or to each machine's present line size |
| A union or a struct with its body | one field, sized by C's rules. A nameless one takes its first member's name |

**It asks** once for each other type's size and alignment on both machines, and for each array
length that isn't a plain number, before it replaces anything. Your answers come filled in the next
time.

**It refuses** these, and says which line is the first such, and why. The record stays as it was,
and your text stays in the box.

- Bit fields, arrays of no length (`[]` or `[0]`), packing, and `#` lines.
- A repeated name. A nameless union's or struct's members count as the record's own, as in C.
- A number of fields, a count or an inner body's size that's past the [limits](#limits), and an
  alignment that isn't a plain number within them.
- Anything else that isn't understood, such as a macro, another attribute, a function, a typedef, a
  second struct, an empty body, an alignment on the record itself, or a comment that a backslash
  carries on.

A word just after an inner body, as in `} word;`, is the field's name unless it's one of the
kernel's usual attributes. An alignment there is the type's own, so it pads the size too, as in C.

### The Declaration

The Declaration is the record as C, in the order that's shown.

- A pasted field keeps its text exactly. The comments and blank lines above it, and the comment that
  ends its line, move with it. Fields that shared a line get a line each, and the first takes the
  comments. If they shared a body, only the first defines its tag or its enum's constants.
- Comments before the struct, on its first line or below its last field stay where they are. A field
  that's removed takes its comments with it.
- Renaming a pasted field, or changing its count, changes only that part of its text. A new count
  takes the place of all its lengths, as `[8]` does of `[2][3]`. Renaming a nameless union renames
  its first member, and giving it a count gives it that name.
- A field that was entered by hand, or whose text no longer gives its sizes and alignments, is
  written afresh after a tab, and keeps its comments. If no button fits, its type is its name plus
  `_type`, and a comment gives its numbers. They come filled in when that line is pasted back.
- A field that was pasted as a signed integer is written afresh as `s8`, `s16`, `s32` or `s64`, or
  as `long` where the pointer button fits. Signed means `s32`, `__s32`, `int32_t` and their like,
  `signed char`, and `short`, `int`, `long` or `long long` without `unsigned`.
- A note above the text names every pasted field whose type the page has replaced. That's each one
  that's written afresh, and the later fields of a shared body, as `tx` in `struct { … } rx, tx;`.
  Those get a copy of the body, which C takes for another type, or `int` for an enum with no tag.
- Where a field needs a struct, union, enum or enum constant that a later field's text defines, a
  note names both, and says that the definition has to move up. So it does if the field that defined
  it has been written afresh. A pointer to a struct or union needs no definition. The text is still
  given, and a suggestion pays no heed to definitions.
- Copying gives only the C, and never a note.
- When a field is written afresh, comments from inside its old text go above it, and the page's own
  earlier comment of numbers goes. A made-up type gets a number, as in `lock_type2`, if another
  field's text uses its name for other sizes.
- If a name is repeated or isn't legal in C, the tab says which to rename, and gives no text. That
  goes for the record's name too. A blank name is written as its stand-in, such as `field_3`.

### Saving, Undo and links

- The record is kept in your browser. The page asks before a sample, a link or a paste replaces your
  work, since Undo doesn't outlast a reload.
- A change in another tab shows up in this one, and clears its Undo. Each tab keeps its own "One
  more field" until it's closed.
- If the saved record can't be read, the page says so, and shows the first sample, or a record that
  an earlier version saved. The text is kept in local storage, under a key that's `record` or ends
  in `record.unread`.
- "Copy link" shares the record. A link has each present field's text as it was pasted, even if the
  field has been edited since, and only the answers that this text asks for. Your other answers stay
  in your browser, and still come filled in after you open a link, unless it has its own for the
  same names.

## Limits

- A record has up to 64 fields, with sizes and counts from 1 to 9,999, and up to a billion copies.
  An alignment is a power of two, up to 4,096.
- There are no bit fields or arrays of no length, and a pasted union is one field.
- An array's length is one number for both machines. So a length such as `[BITS_TO_LONGS(128)]` or
  `[sizeof(long)]` is wrong on one of them, until the field's sizes are edited.
- `____cacheline_aligned` is read at the paste. After a change of line size the field keeps its
  alignment, so it's written afresh until the struct is pasted again or the line size goes back.
- The notes know only the present fields' text. So there's none for a definition that went with a
  removed field, or that's needed through a macro. In a record that was pasted before there were
  notes, a shared body's later fields are named only once the original struct is pasted again.

These faults are known, and haven't been fixed:

- An order is, rarely, offered "for fewer straddles" when it has just as many. That offer can also
  miss a better order, even with five fields.
- "4,096" is refused where the browser's language is German, French or some others. Plain digits
  work in every language.
- On a screen that's 360 pixels wide, a name of 40 characters hides the Offsets table's numbers.
- A comment that runs on as a second comment, on the line below, moves with the next field.
- Every enum is taken for a u32, even one that needs 8 bytes.
- A project's own attribute after an inner body, as in `} PACKED;`, is taken for a name.
- A number that's refused after its first digits were taken can leave an Undo step that changes
  nothing.

## The tests

    stet prove          # proves the claims
    stet test --scripts # runs the tests, a few of which need Chromium
    slow/against_gcc.py # has gcc check the offsets of pasted structs, and the notes

- **Pasting.** A pasted struct is refused in words, or shown with every member at C's offsets. Drawn
  structs are compared with a plain model. slow/against_gcc.py, which the gate doesn't run, compares
  them and their edited Declarations with gcc for x86-64 and i386.
- **The Declaration** has each field's text and comments, once, however the fields are reordered or
  edited, and is the same from a link. A struct with each field on its own lines comes back byte for
  byte. A field keeps its sign, for each spelling and button.
- **The notes.** In drawn structs, a note names just the fields that have lost their text. In drawn
  orders of 34 fields that define and use types, the notes name just the definitions that come too
  late, and slow/against_gcc.py has gcc agree.
- **A short record's suggestion.** With up to eight free fields, and the box ticked or clear, the
  choice by bytes, moves and straddles is compared with trying every order. So is saying that none
  is tighter or as small. The fewest bytes are also compared with a plain model on ten fields, and
  the fields that are marked to move with every other choice on eight.
- **A long record's bytes.** Of 20 to 64 fields, integers, pointers and arrays of them, with no
  pins, get as small as their bytes allow. Over fixed samples, records with a few *locks*, which are
  line-aligned fields, lose at least three quarters of their padding, and those with odd shapes lose
  a third. With locks, no single move makes the suggestion tighter.
- **Straddles.** Tests cover the choice among equally small places for a new field, the offer for
  fewer straddles, and which busy fields a new field or order would make straddle more often.
- **The page.** Page tests read the figures back, and compare them with answers that were worked out
  by hand. One of them is the example above. Each kind of number box is tried in Chromium, with its
  limits and with drawn keys. test/forced_colors.py reads the pixels in Chromium's emulation of high
  contrast, light and dark.

### How short a long record's patch is

Slow models find the fewest moves for drawn records of integers, pointers and arrays of them, with
pins and without. The tests hold the page to these figures.

| Fields | Locks | Busy fields first | Records | Get the fewest moves | Most extra moves |
|-|-|-|-|-|-|
| 9 to 40 | none | clear | 320 | at least 98% | 1 |
| 41 to 64 | none | clear | 96 | not counted | 1 |
| 9 to 32 | none | ticked | 720 | at least 95%, and all get the fewest bytes | 1 |
| 9 to 32 | 1 to 3 | clear | over 200 | at least 95% | 1 |
| 9 to 24 | 1 to 3 | ticked | at least 150 | at least 95% | 1 |
| 33 to 64 | 1 to 3 | clear | over 90 | at least 60%, and 85% are within one | 4 |

The last row's figures are floors, since the model can't finish every long record, and any doubt
counts against the page. Other records can do worse:

- With no locks, two extra moves have been seen, rarely, where a few fields repeat.
- With locks, in one trial against a far wider search, 91% of 2,730 records did as well and 99% were
  within one move, but two were 7 and 10 moves longer.
- A long record with odd shapes, or with more than three free locks, can still get a patch that
  moves most of its fields.
- With the box ticked, the search in a long record with locks can run out of steps before it finds
  an order that's as small. The page then says that one may exist.

## The code

site/src/workspace.stet has the state, and site/src/views draws it. The rules have no vars or views,
and are in two folders.

**site/src/rules** lays a record out, starting at layout.stet. limits.stet has the limits on its
numbers. A suggestion comes from these files:

| File | Its job |
|-|-|
| suggestion.stet | The proved check, which has the last word. |
| proposal.stet | Chooses which searches a record gets. Start here to follow a suggestion. |
| budget.stet, measures.stet, busy_first.stet | Say which orders the searches may give. |
| search.stet | Looks for the fewest bytes. |
| shortest_patch.stet | Finds the fewest moves, for a short record. |
| small_holes.stet, locks.stet | Look for few moves in a long record, each with its own sweeps. |
| sweep.stet | Makes one sweep, with cuts.stet, grouping.stet and edits.stet. |
| polish.stet | Improves an order by one move at a time. |

**site/src/c** reads C, starting at paste.stet, and writes it, starting at declaration.stet.
reading.stet reads one field's pasted text, writing.stet decides from that whether it's kept, and
notes.stet has the notes.

The tests share helpers.tests and drawn.tests in rules, pasting.tests, drawn.tests and cases.tests
in c, and opening.tests, pasting.tests and reading.tests in views. The slow models and the spec
functions are kept apart from the code that they check, however alike they look.

The page uses Stet's look, icons, sortable, data_table, code_view, undo, dialog, menus, tabs,
toasts, tooltips, floating and shortcuts. These parts were left:

- data_table and its grid, for the field editor: its rows are dragged, and sortable can't move a
  table's rows.
- data_table, for a paste's questions: they're a form, whose rows have different boxes.
- diff_view, for the suggestion: a diff shows a moved field twice, where one row of names will do.
- panes: they fill the window, and this page scrolls as a whole.
- zoomable: long fields are folded, so a map can be read as it is.
