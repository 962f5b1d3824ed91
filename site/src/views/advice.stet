// The suggested order, what it would gain, and the buttons that preview and take it.
import icons { Icon }
import ../rules/cache { straddles_in_page }
import ../rules/field { Field }
import ../rules/layout { lay_out }
import ../rules/moves { moved_ids }
import ../rules/pair { Side }
import ../rules/record { Record }
import ../rules/suggestion { Suggestion }
import ../wording { counted, field_name, machine_name, memory_between, straddle_warning }
import ../workspace
import ./tint { hue_of }

const cut_short = "There are too many orders to try them all, so a tighter one may still exist."

pub view Advice(record: Record, suggestion: Suggestion) {
  live moved = moved_ids(record.fields, suggestion.fields)

  <section
    class="panel advice"
    class.has-offer={not @moved.is_empty()}
    aria-label="Suggested order"
    tabindex="-1"
  >
    <header>
      <h2>{headline(record, suggestion, @moved.size)}</h2>
      if not @moved.is_empty() {
        <button
          class="small"
          aria-pressed={workspace.is_previewing}
          on.click={workspace.toggle_preview()}
        >
          <Icon name={icons.eye}/>"Preview"
        </button>
        <button class="small primary" on.click={workspace.take_suggestion()}>
          "Use this order"
        </button>
      }
    </header>
    if @moved.is_empty() {
      <p class="muted">{why_no_offer(record, suggestion)}</p>
    } else {
      <ol class="order">
        for position, field in suggestion.fields {
          is_moved = @moved.has(field.id)
          <li class.tinted={is_moved} style.--hue={hue_of(field)}>
            if position < record.fixed { <Icon name={icons.pin}/> }
            if is_moved { <Icon name={icons.arrow_left_right}/> }
            {field_name(field)}
          </li>
        }
      </ol>
      <div class="gains">
        for side in Side.all {
          <p><b>{machine_name(record, side)}</b> " {gain(record, suggestion.fields, side)}"</p>
        }
      </div>
      if not suggestion.is_smallest { <p class="muted">{cut_short}</p> }
    }
  </section>
}

fn headline(record: Record, suggestion: Suggestion, moves: Int) -> Text {
  if moves == 0 {
    return if suggestion.is_smallest { "No order is tighter" } else { "No tighter order was found" }
  }

  is_smaller =
    Side.all.any(side => lay_out(suggestion.fields, side).size < lay_out(record.fields, side).size)
  reward = if is_smaller { "a tighter record" } else { "fewer straddles" }
  "Move {counted(moves, "field")} for {reward}"
}

fn why_no_offer(record: Record, suggestion: Suggestion) -> Str {
  if record.fields.size - record.fixed < 2 {
    "It takes two fields that aren't pinned to make another order."
  } else if suggestion.is_smallest {
    "With the pinned fields in place, no order shrinks on one machine without growing on the other."
  } else {
    cut_short
  }
}

fn gain(record: Record, order: [Field], side: Side) -> Text {
  machine = record.machines.at(side)
  (before, after) = (lay_out(record.fields, side).size, lay_out(order, side).size)
  var text = if before == after {
    "stays at {counted(before, "byte")}."
  } else {
    freed = memory_between(after, before, record, side)
    "{before.with_commas()} → {counted(after, "byte")}, which frees {freed}."
  }

  had = straddles_in_page(record.fields, side, machine)
  has = straddles_in_page(order, side, machine)
  if had != has {
    text += "\nStraddles per page: {had.with_commas()} → {has.with_commas()}."
  }

  if straddle_warning(record, order, side) is some(warning) { text += "\n{warning}." }
  text
}
