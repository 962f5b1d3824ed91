// The two boxes for a size and an alignment on one machine.
import ../rules/field { Alignment, ItemSize, Shape, all_alignments }
import ../rules/pair { Side }
import ../wording { machine_name }
import ../workspace
import ./number_box { NumberBox }

// What's in the boxes, either of which may be blank.
pub data DraftShape { size: ItemSize? = none, alignment: Alignment? = none }

pub fn filled_with(shape: Shape) -> DraftShape {
  DraftShape { size: shape.size, alignment: shape.alignment }
}

pub fn DraftShape.full(self) -> Shape? { Shape { size: try @size, alignment: try @alignment } }

// A question's boxes have captions, and can be left blank. A field's are under headings, and always
// have a number. `on.refuse` says whether the size's box is refusing what's typed in it.
pub view ShapeBoxes(
  shape: DraftShape,
  subject: Str,
  side: Side,
  is_question: Bool = false,
  on.enter: DraftShape,
  on.refuse: Bool,
) {
  live machine = machine_name(workspace.record, side)

  <Captioned has_caption={is_question}>
    view caption() { <span><b>{@machine}</b> " size"</span> }
    <NumberBox
      aria-label="Size of {subject} on {@machine}"
      number={shape.size}
      quantity={:size}
      on.enter={on.enter(DraftShape { ..shape, size: value })}
      on.clear={on.enter(DraftShape { ..shape, size: none })}
      on.refuse={on.refuse(value)}
    />
  </Captioned>
  <Captioned has_caption={is_question}>
    view caption() { "Align" }
    <select
      aria-label="Alignment of {subject} on {@machine}"
      value={shape.alignment}
      on.change={on.enter(DraftShape { ..shape, alignment: value })}
    >
      if is_question { <option value=""></option> }
      for alignment in all_alignments { <option value="{alignment}">"{alignment}"</option> }
    </select>
  </Captioned>
}

view Captioned(has_caption: Bool, caption: view(), children: view()) {
  if has_caption { <label>caption() children()</label> } else { children() }
}
