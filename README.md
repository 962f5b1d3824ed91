# Where the Padding Goes

A memory layout calculator. Enter a record's fields for two invented machines, and see each one's
offset, the bytes that are wasted between them, and which busy fields straddle a cache line. It's a
web page with no server, written in Stet, whose pages are experimental.

    stet run --watch    # serves it at http://127.0.0.1:8080
    stet prove          # proves the claims
    stet test --scripts # runs the tests, a few of which need Chromium
    slow/against_gcc.py # has gcc check the offsets of pasted structs, and the notes

## Using it

- **Edit a field's count, size or alignment,** and both byte maps follow. Drag a row by its handle
  to move it. The flame marks a field as busy, and the pin fixes it and those above it in place.
- **One more field** says what a new field would cost at the end, and where it would cost least.
  It names each busy field that would straddle in a larger share of the records.
- **The suggested order** says which fields to move, and the memory and straddles that would follow.
  Preview it or use it. Tick **Busy fields first** to have those side by side.
- **The tiles** under a map are the records in one page. A field that's safe in the first record can
  straddle in the third, so click a tile, or use the slider, to map that one.
- Click a machine's line and page sizes to change them, or to rename the machine.
- **Paste a struct** reads a record from C, and the **Declaration** tab gives it back, in the order
  that's shown.
- In high contrast, a field is an outline, wasted bytes are hatched, and a field or a tile that
  straddles is filled. The chosen tile has a ring.

The record is kept in your browser. There's Undo, a link to share, and text for a commit message.
The page asks before a sample, a link or a paste replaces your work, since Undo doesn't outlast a
reload.

A link has each present field's text as it was pasted, even if the field has been edited since, and
only the answers that this text asks for. Your other answers stay in your browser, and still come
filled in after you open a link, unless it has its own for the same names.

## Busy fields first

While the box is ticked, a suggested order has the busy fields that aren't pinned before all the
other unpinned fields. It's still never larger on either machine, but it needn't be as tight as the
one that's suggested with the box clear, or as sorting by alignment.

- If the busy fields aren't first yet, the offer is to put them there, even if that saves no bytes
  or adds straddles. It's chosen by bytes, then moves, then straddles, and exactly with up to eight
  free fields.
- If they're first already, the offer is for a tighter record or for fewer straddles, among such
  orders alone.
- If nothing is offered, the panel says why: no such order is tighter, every one is larger, or there
  were too many to try.

Ticking or clearing the box is one Undo step, and moves no field. The tick is part of the record, so
it outlasts a reload and a paste, and travels in a link. Samples, old links and old saved records
have it clear. An empty record has no suggestion's panel, and so no box.

## Pasting a struct

A paste is one `struct name { … };`, with any comments around it. It replaces the record's name and
fields as one Undo step. Machines and copies stay, fields keep their flames by name, and pins stay
as far as the leading names are unchanged.

| What's read | As |
|-|-|
| `char`, `bool`, `_Bool` | u8 |
| `short` | u16 |
| `int`, any enum, `atomic_t` | u32 |
| `long long` | u64 |
| `long`, `size_t`, and any pointer, even to a function or an array | pointer |
| `u32`, `s32`, `__u32`, `__s32`, `__le32`, `__be32`, `uint32_t`, `int32_t` | u32, and likewise for 8, 16 and 64 |
| `signed`, `unsigned`, `const`, `volatile`, `__rcu`, `__user`, `__iomem` | no change of size |
| `u8 a, *b, c[2][3];` | three fields, the last with count 6 |
| `16`, `0x10`, `020`, `0b10000`, `16UL` | a plain number, as in C |
| `__aligned(N)` or `____cacheline_aligned` after a field | its alignment, raised to N or to each machine's present line size |
| A union or a struct with its body | one field, sized by C's rules. A nameless one takes its first member's name |

**It asks** once for each other type's size and alignment on both machines, and for each array
length that isn't a plain number, before it replaces anything. Your answers come filled in the next
time.

**It refuses** these, and says which line is the first such, and why. The record stays as it was,
and your text stays in the box.

- Bit fields, arrays of no length (`[]` or `[0]`), packing, and `#` lines.
- A repeated name. A nameless union's or struct's members count as the record's own, as in C.
- More than 64 fields, a count or an inner body's size over 9,999, and an alignment that isn't a
  plain power of two up to 4,096.
- Anything else that isn't understood, such as a macro, another attribute, a function, a typedef, a
  second struct, an empty body, an alignment on the record itself, or a comment that a backslash
  carries on.

A word just after an inner body, as in `} word;`, is the field's name unless it's one of the
kernel's usual attributes. An alignment there is the type's own, so it pads the size too, as in C.

## The Declaration

- A pasted field keeps its text exactly. The comments and blank lines above it, and the comment that
  ends its line, move with it. Fields that shared a line get a line each, and the first takes the
  comments. If they shared a body, only the first defines its tag or its enum's constants.
- Comments before the struct, on its first line or below its last field stay where they are. A field
  that's removed takes its comments with it.
- Renaming a pasted field, or changing its count, changes only that part of its text. A new count
  takes the place of all its lengths, as `[8]` does of `[2][3]`. Renaming a nameless union renames
  its first member, and giving it a count gives it that name.
- A field that was entered by hand, or whose text no longer gives its sizes and alignments, is
  written afresh after a tab, and keeps its comments. If no button fits, its type is its name plus
  `_type`, and a comment gives its numbers. They come filled in when that line is pasted back.
- A field that was pasted as a signed integer is written afresh as `s8`, `s16`, `s32` or `s64`, or
  as `long` where the pointer button fits. Signed means `s32`, `__s32`, `int32_t` and their like,
  `signed char`, and `short`, `int`, `long` or `long long` without `unsigned`.
- A note above the text names every pasted field whose type the page has replaced. That's each one
  that's written afresh, and the later fields of a shared body, as `tx` in `struct { … } rx, tx;`.
  Those get a copy of the body, which C takes for another type, or `int` for an enum with no tag.
- Where a field needs a struct, union, enum or enum constant that a later field's text defines, a
  note names both, and says that the definition has to move up. So it does if the field that defined
  it has been written afresh. A pointer to a struct or union needs no definition. The text is still
  given, and a suggestion pays no heed to definitions.
- Copying gives only the C, and never a note.
- When a field is written afresh, comments from inside its old text go above it, and the page's own
  earlier comment of numbers goes. A made-up type gets a number, as in `lock_type2`, if another
  field's text uses its name for other sizes.
- If a name is repeated or isn't legal in C, the tab says which to rename, and gives no text. That
  goes for the record's name too. A blank name is written as its stand-in, such as `field_3`.

## The rules

These are **proved**, for every record, by the claims in site/src/rules and site/src/c:

- Fields never overlap, and each has all of its bytes inside the record.
- Each starts on the first free multiple of its alignment. It's aligned in every record of an array,
  and not just the first.
- Fields plus padding equal the total size exactly.
- The number of records per page is the most that fit. The memory for all the copies is the fewest
  whole pages that hold them, if a page holds only whole records or part of one large one. A smaller
  record never takes more.
- A field is said to straddle just when its first and last bytes are in different cache lines. For
  each busy field, the number of a page's records in which it straddles is exact. Whether one order
  has fewer straddles than another is only tested.
- The byte map shows each byte of the record once, in order, as part of the right field, hole or
  tail padding. Each row has the right address and is in the right cache line, which is drawn once.
- Adding, removing or dragging a field leaves the others as they were: in order, pinned or free, and
  with their pasted text and comments. The field lands where it was put. Pinning changes only how
  many are pinned.
- A paste keeps the machines, the copies and the "Busy fields first" box. A field is busy just if
  one of that name was, and pins stay as far as the leading names are unchanged. Reading the C is
  only tested.
- The record that's put in a link has each answer that the reader says its fields' text asks for, and
  no other, and is otherwise unchanged. Reading that text, and that the link opens with the same
  Declaration, are only tested.
- "One more field" never picks a place among the pinned fields, and no other free place makes the
  two machines' sizes add up to less. A new field never makes a record smaller.

The proofs cover the calculations. They don't show that the page gives them the right input, or
draws their answers rightly, or that they never panic.

These are **checked at run time**:

- A suggested order leaves the fixed leading fields alone, is never larger on either machine, and
  has exactly the same fields, with their text. The search isn't proved. Its answer is checked on
  every call, by a proved check, and your own order or a sorted one stands in if it fails.
- With "Busy fields first" clear, its two sizes add up to no more than if the free fields were
  sorted by either machine's alignments, unless sorting would make the record larger on one machine.
- With the box ticked, an offered order has the unpinned busy fields before the other unpinned ones.
  If they aren't first yet, there's always an offer where just moving them up, in their present
  order, would make the record larger on neither machine.
- A record has at most 64 fields, each with its own id, and no more pins than fields. That's checked
  when it's edited, loaded or opened from a link.
- The Declaration pastes back, with the answers that come filled in, as the same names, counts,
  sizes and alignments in the same order. The page's own reader checks that each time, and no text
  is given if it fails. It doesn't check that the text compiles.

These are **only tested**:

- A pasted struct is refused in words, or shown with every member at C's offsets. Drawn structs are
  compared with a plain model. slow/against_gcc.py, which the gate doesn't run, compares them and
  their edited Declarations with gcc for x86-64 and i386.
- The Declaration has each field's text and comments, once, however the fields are reordered or
  edited. A struct with each field on its own lines comes back byte for byte.
- A field keeps its sign, for each spelling and button. In drawn structs, a note names just the
  fields that have lost their text. In drawn orders of 34 fields that define and use types, the notes
  name just the definitions that come too late, and slow/against_gcc.py has gcc agree.
- "No order is tighter" is compared with trying every order of six fields, with any number of them
  pinned or none, and with a plain model on ten. If the search runs out of steps, the page says that
  a tighter order may exist.
- Records of 20 to 64 fields are still tightened. Integers, pointers and arrays of them, with no
  pins, get as small as their bytes allow. Over fixed samples, records with a few line-aligned locks
  lose at least three quarters of their padding, and those with odd shapes lose a third. With locks,
  no single move makes the suggestion tighter.
- With up to eight free fields, when a tighter order is offered, no allowed order that's as small
  takes fewer moves, or as few with fewer straddles. That's compared with trying every order.
- With more, the patch comes close on integers, pointers and arrays of them. A slow model finds the
  fewest moves for drawn records, with pins and without. Of 320 with 9 to 40 fields, **at least 98%
  get the fewest moves, and the rest one more.** Of 96 with 41 to 64 fields, **none takes more than
  one extra move.** Two extra have been seen, rarely, where a few fields repeat.
- It also comes close if one to three of those fields are line-aligned, as locks are. Of over 200
  drawn records with 9 to 32 fields, **at least 95% get the fewest moves, and the rest one more.** So
  it is with the busy fields first, up to 24 fields. Of over 90 with 33 to 64 fields, **at least 60%
  get the fewest, 85% are within one, and all are within four.** Those are floors, since the model
  can't finish every long record, and any doubt counts against the page. In one trial against a far
  wider search, 91% of 2,730 records did as well and 99% were within one move, but two were 7 and 10
  moves longer. Nothing like that holds for a long record with odd shapes or more than three free
  locks, whose patch can still move most of its fields.
- With the box ticked and up to eight free fields, the choice by bytes, moves and straddles is
  compared with trying every order, and so is saying that none is tighter or as small. Of 720 drawn
  records of 9 to 32 integers, pointers and arrays, all get the fewest bytes, **at least 95% get the
  fewest moves, and the rest one more.** In a long record with line-aligned locks, the search can run
  out of steps before it finds an order that's as small, and the page then says that one may exist.
- With the box clear, a fixed set of drawn records gets the very orders that it did before there was
  a box. Drawn records with locks take no more bytes in all than before their patches were shortened.
- Choosing among equally small places for a new field, and among orders for fewer straddles. The
  fields that are marked to move are compared with every other choice, on eight fields.
- Which busy fields a new field or order would make straddle more often.
- What's typed in a number's box is either taken as written or refused in words. Each kind of box is
  tried in Chromium, with its limits and with drawn keys.
- All that the page draws, and editing, Undo, saving and links. Page tests read the figures back and
  compare them with answers that were worked out by hand. test/forced_colors.py reads the pixels in
  Chromium's emulation of high contrast, light and dark.

## What the owner decided

- **A short patch comes before straddles.** Bytes come first. Among equally small orders, the page
  takes the one with the fewest moves, and only then the one with the fewest straddles. With up to
  eight free fields that choice is exact, and with more it may miss the fewest of either. Where no
  smaller order is found, it looks for fewer straddles, and then for fewer moves. Either way, it
  names the fields that would straddle more often.
- **"Busy fields first" never offers a larger record.** Where every order with the busy fields first
  is larger on a machine, nothing is offered, and the panel says why. With the first sample, that
  happens once its tighter order has been used.
- **An order that frees no memory is still offered,** since it makes room for the next field. After
  "frees 0 B", and after a new field's "+0 B", the page gives the first reason that's true: as many
  records fit in a page, each takes as many pages, or all the copies take as many pages.
- **Only an array's start is aligned,** as with C's `_Alignas`. A field takes size × count bytes, so
  sixteen u32s that start on a cache line take 64.

## Limits

- A record has up to 64 fields, with sizes and counts from 1 to 9,999, and up to a billion copies.
- An array's length is one number for both machines. So a length such as `[BITS_TO_LONGS(128)]` or
  `[sizeof(long)]` is wrong on one of them, until the field's sizes are edited.
- `____cacheline_aligned` is read at the paste. After a change of line size the field keeps its
  alignment, so it's written afresh until the struct is pasted again or the line size goes back.
- The notes know only the present fields' text. So there's none for a definition that went with a
  removed field, or that's needed through a macro. In a record that was pasted before there were
  notes, a shared body's later fields are named only once the original struct is pasted again.

These faults are known, and haven't been fixed:

- An order is, rarely, offered "for fewer straddles" when it has just as many. That offer can also
  miss a better order, even with five fields.
- "4,096" is refused where the browser's language is German, French or some others. Plain digits
  work in every language.
- On a screen that's 360 pixels wide, a name of 40 characters hides the Offsets table's numbers.
- A comment that runs on as a second comment, on the line below, moves with the next field.
- Every enum is taken for a u32, even one that needs 8 bytes.
- A project's own attribute after an inner body, as in `} PACKED;`, is taken for a name.
- A number that's refused after its first digits were taken can leave an Undo step that changes
  nothing.

## Where the brief is silent

- An alignment is a power of two, up to 4,096. A record is aligned as its strictest field is, and is
  padded to a multiple of that.
- There are no bit fields or arrays of no length, and a pasted union is one field.
- Records lie end to end from the start of a page, and none is split between pages. One that's
  larger than a page takes whole pages of its own.
- "Tighter" goes by the sum of the two sizes. A short patch can leave straddles that more moves
  would cure, so using a tighter order may bring an offer for fewer straddles. From about 30 free
  fields, that offer has time for only a move or two, so using it may bring another.
- Straddles are compared per record, and the two machines count alike, whatever their page sizes. A
  field straddles once, however many lines it touches.
- While a size, a count or the copies are anything but a whole number within the limits, a sentence
  beside the box gives them. The figures are for the number from before the edit, which comes back
  when the box is left, and "One more field" adds nothing. Commas are allowed, as in 4,096,
  but not in every browser's language (see Limits).
- A field that's dragged in among the pinned ones is pinned, and one that's dragged out is freed.
- Each column of the text for a commit message is as wide as its longest entry, and at least six.
- The buttons from `u8` to `pointer` fill in sizes for a 64-bit machine on the left and a 32-bit one
  on the right, whatever the machines are called.
- A change in another tab shows up in this one, and clears its Undo. Each tab keeps its own "One
  more field" until it's closed.
- If the saved record can't be read, the page says so, and shows the first sample, or a record that
  an earlier version saved. The text is kept in local storage, under a key that's `record` or ends
  in `record.unread`.

## The code

site/src/rules has the rules, with no vars or views. Start at layout.stet and suggestion.stet. A
suggestion's size comes from search.stet, and its patch from shortest_patch.stet or, for a long
record, sweep.stet, which goes by sweep_weights.stet. busy_first.stet says which orders the box
allows them. site/src/c reads and writes C, starting at paste.stet and declaration.stet, whose notes
come from notes.stet. site/src/workspace.stet has the state, and site/src/views draws it.

The page uses Stet's look, icons, sortable, data_table, code_view, undo, dialog, menus, tabs,
toasts, tooltips, floating and shortcuts. These parts were left:

- data_table and its grid, for the field editor: its rows are dragged, and sortable can't move a
  table's rows.
- data_table, for a paste's questions: they're a form, whose rows have different boxes.
- diff_view, for the suggestion: a diff shows a moved field twice, where one row of names will do.
- panes: they fill the window, and this page scrolls as a whole.
- zoomable: long fields are folded, so a map can be read as it is.
