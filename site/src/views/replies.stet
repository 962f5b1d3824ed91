// The boxes in which a pasted struct's questions are answered.
import ../rules/answers { Answers, Question }
import ../rules/field { Alignment, Count, ItemSize, Shape, all_alignments }
import ../rules/pair { Pair, Side, both }
import ../wording { machine_name }
import ../workspace
import ./number_box { NumberBox }

// What's in one question's boxes, any of which may be blank. A type has shapes, and an array a
// length.
pub data Reply { key question: Question, shapes: Pair<DraftShape>, length: Count? = none }
pub data DraftShape { size: ItemSize? = none, alignment: Alignment? = none }

pub fn first_reply(question: Question, answers: Answers) -> Reply {
  var reply = Reply { question, shapes: both(_ => DraftShape {}) }
  match question {
    :length_of(text) => reply.length = answers.lengths.get(text)
    :shapes_of(name) => if answers.types.get(name) is some(known) {
      reply.shapes =
        both(side => DraftShape { size: known.at(side).size, alignment: known.at(side).alignment })
    }
  }

  reply
}

// A reply with a blank in it leaves its question with no answer, and not with an earlier one.
pub fn answers_with(replies: [Reply], take answers: Answers) -> Answers {
  for reply in replies {
    match reply.question {
      :length_of(text) => if reply.length is some(length) {
        answers.lengths[text] = length
      } else {
        _ = answers.lengths.swap_remove(text)
      }
      :shapes_of(name) => if reply.full_shapes() is some(shapes) {
        answers.types[name] = shapes
      } else {
        _ = answers.types.swap_remove(name)
      }
    }
  }

  answers
}

fn Reply.full_shapes(self) -> Pair<Shape>? {
  Pair { left: try @shapes.left.full(), right: try @shapes.right.full() }
}

fn DraftShape.full(self) -> Shape? { Shape { size: try @size, alignment: try @alignment } }

// `on.refuse` says whether a box is refusing what's typed in it.
pub view Replies(edit replies: List<Reply>, on.refuse: Bool) {
  <section id="replies" class="replies" tabindex="-1" aria-label="What the text doesn't say">
    <h3>"What the text doesn't say"</h3>
    for i, reply in @replies {
      <div class="reply">
        match reply.question {
          :shapes_of(name) => {
            <code>{name}</code>
            <ShapeReply
              shape={edit @replies[i].shapes.left}
              subject={name}
              side={:left}
              on.refuse={on.refuse(value)}
            />
            <ShapeReply
              shape={edit @replies[i].shapes.right}
              subject={name}
              side={:right}
              on.refuse={on.refuse(value)}
            />
          }
          :length_of(text) => {
            <code>{text}</code>
            <LengthReply
              length={edit @replies[i].length}
              subject={text}
              on.refuse={on.refuse(value)}
            />
          }
        }
      </div>
    }
  </section>
}

view ShapeReply(edit shape: DraftShape, subject: Str, side: Side, on.refuse: Bool) {
  live machine = machine_name(workspace.record, side)

  <div class="shape">
    <label>
      <span><b>{@machine}</b> " size"</span>
      <NumberBox
        aria-label="Size of {subject} on {@machine}"
        number={@shape.size}
        quantity={:size}
        on.enter={@shape.size = value}
        on.clear={@shape.size = none}
        on.refuse={on.refuse(value)}
      />
    </label>
    <label>
      "Align"
      <select aria-label="Alignment of {subject} on {@machine}" value={edit @shape.alignment}>
        <option value=""></option>
        for alignment in all_alignments { <option value="{alignment}">"{alignment}"</option> }
      </select>
    </label>
  </div>
}

view LengthReply(edit length: Count?, subject: Str, on.refuse: Bool) {
  <label>
    "Length, on both machines"
    <NumberBox
      aria-label="Length {subject}"
      number={@length}
      quantity={:count}
      on.enter={@length = value}
      on.clear={@length = none}
      on.refuse={on.refuse(value)}
    />
  </label>
}
