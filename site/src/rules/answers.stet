// What a pasted struct doesn't say, and so had to be asked.
import json { Json }
import ./field { Count, Shape }
import ./pair { Pair }

pub type Question = shapes_of(type_name: Text) | length_of(text: Text)

// Each is kept under its text, such as `struct list_head` or `ETH_ALEN`.
pub data Answers is Json {
  types: Map<Text, Pair<Shape>> = Map(),
  lengths: Map<Text, Count> = Map(),
}

// Whether every one of these questions has its answer.
pub fn Answers.cover(self, questions: [Question]) -> Bool {
  questions.all(question => match question {
    :shapes_of(name) => @types.has(name)
    :length_of(text) => @lengths.has(text)
  })
}
