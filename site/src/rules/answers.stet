// What a pasted struct doesn't say, and so had to be asked.
import json { Json }
import ./field { Count, Shape }
import ./pair { Pair }

// Each is kept under its text, such as `struct list_head` or `ETH_ALEN`.
pub data Answers is Json {
  types: Map<Text, Pair<Shape>> = Map(),
  lengths: Map<Text, Count> = Map(),
}
