// The boxes in which a pasted struct's questions are answered.
import ../rules/answers { Answers, Question }
import ../rules/field { Count, Shape }
import ../rules/pair { Pair, Side, both }
import ./number_box { NumberBox }
import ./shape_boxes { DraftShape, ShapeBoxes, filled_with }

// What's in one question's boxes, any of which may be blank. A type has shapes, and an array a
// length.
pub data Reply { key question: Question, shapes: Pair<DraftShape>, length: Count? = none }

pub fn first_reply(question: Question, answers: Answers) -> Reply {
  var reply = Reply { question, shapes: both(_ => DraftShape {}) }
  match question {
    :length_of(text) => reply.length = answers.lengths.get(text)
    :shapes_of(name) => if answers.types.get(name) is some(known) {
      reply.shapes = both(side => filled_with(known.at(side)))
    }
  }

  reply
}

// A reply with a blank in it leaves its question with no answer, and not with an earlier one.
pub fn answers_with(replies: [Reply], take answers: Answers) -> Answers {
  for reply in replies {
    match reply.question {
      :length_of(text) => if reply.length is some(length) {
        answers.lengths[text] = length
      } else {
        _ = answers.lengths.swap_remove(text)
      }
      :shapes_of(name) => if reply.full_shapes() is some(shapes) {
        answers.types[name] = shapes
      } else {
        _ = answers.types.swap_remove(name)
      }
    }
  }

  answers
}

fn Reply.full_shapes(self) -> Pair<Shape>? {
  Pair { left: try @shapes.left.full(), right: try @shapes.right.full() }
}

// `on.refuse` says whether a box is refusing what's typed in it.
pub view Replies(edit replies: List<Reply>, on.refuse: Bool) {
  <section id="replies" class="replies" tabindex="-1" aria-label="What the text doesn't say">
    <h3>"What the text doesn't say"</h3>
    for i, _ in @replies {
      <ReplyBoxes reply={edit @replies[i]} on.refuse={on.refuse(value)}/>
    }
  </section>
}

view ReplyBoxes(edit reply: Reply, on.refuse: Bool) {
  <div class="reply">
    match @reply.question {
      :shapes_of(name) => {
        <code>{name}</code>
        for side in Side.all {
          <div class="shape">
            <ShapeBoxes
              shape={@reply.shapes.at(side)}
              subject={name}
              side={side}
              is_question
              on.enter={@reply.shapes.at(side) = value}
              on.refuse={on.refuse(value)}
            />
          </div>
        }
      }
      :length_of(text) => {
        <code>{text}</code>
        <label>
          "Length, on both machines"
          <NumberBox
            aria-label="Length {text}"
            number={@reply.length}
            quantity={:count}
            on.enter={@reply.length = value}
            on.clear={@reply.length = none}
            on.refuse={on.refuse(value)}
          />
        </label>
      }
    }
  </div>
}
