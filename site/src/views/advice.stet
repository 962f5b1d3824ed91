// The suggested order, what it would gain, and the buttons that preview and take it.
import icons { Icon }
import ../rules/busy_first { is_in_tiers }
import ../rules/cache { straddles_in_page }
import ../rules/field { Field }
import ../rules/layout { lay_out }
import ../rules/moves { moved_ids }
import ../rules/pair { Side }
import ../rules/record { Record }
import ../rules/suggestion { Suggestion }
import ../wording { counted, field_name, machine_name, memory_between, straddle_warning }
import ../workspace
import ./tint { hue_of }

const cut_short = "There are too many orders to try them all, so a tighter one may still exist."

pub view Advice(record: Record, suggestion: Suggestion) {
  live moved = moved_ids(record.fields, suggestion.fields)

  <section
    class="panel advice"
    class.has-offer={not @moved.is_empty()}
    aria-label="Suggested order"
    tabindex="-1"
  >
    <header>
      <h2>{headline(record, suggestion, @moved.size)}</h2>
      if not @moved.is_empty() {
        <button
          class="small"
          aria-pressed={workspace.is_previewing}
          on.click={workspace.toggle_preview()}
        >
          <Icon name={icons.eye}/>"Preview"
        </button>
        <button class="small primary" on.click={workspace.take_suggestion()}>
          "Use this order"
        </button>
      }
    </header>
    <label>
      <input
        type="checkbox"
        checked={record.is_busy_first}
        on.change={workspace.set_busy_first(checked)}
      />
      "Busy fields first"
    </label>
    if @moved.is_empty() {
      <p class="muted">{why_no_offer(record, suggestion)}</p>
    } else {
      <ol class="order">
        for position, field in suggestion.fields {
          is_moved = @moved.has(field.id)
          <li class.tinted={is_moved} style.--hue={hue_of(field)}>
            if position < record.fixed { <Icon name={icons.pin}/> }
            if is_moved { <Icon name={icons.arrow_left_right}/> }
            {field_name(field)}
          </li>
        }
      </ol>
      <div class="gains">
        for side in Side.all {
          <p><b>{machine_name(record, side)}</b> " {gain(record, suggestion.fields, side)}"</p>
        }
      </div>
      if not suggestion.is_smallest { <p class="muted">{cut_short}</p> }
    }
  </section>
}

// What a suggestion is looking for, which goes by the box and by where the busy fields are.
type Goal = tighten | put_busy_first | tighten_with_busy_first

fn goal_of(record: Record) -> Goal {
  if not record.is_busy_first { return :tighten }
  if is_in_tiers(record.fields, record) { :tighten_with_busy_first } else { :put_busy_first }
}

fn headline(record: Record, suggestion: Suggestion, moves: Int) -> Text {
  if moves == 0 { return no_offer(goal_of(record), suggestion.is_smallest) }
  if goal_of(record) == :put_busy_first {
    return "Move {counted(moves, "field")} to put the busy ones first"
  }

  is_smaller =
    Side.all.any(side => lay_out(suggestion.fields, side).size < lay_out(record.fields, side).size)
  reward = if is_smaller { "a tighter record" } else { "fewer straddles" }
  "Move {counted(moves, "field")} for {reward}"
}

table no_offer(goal: Goal, is_certain: Bool) -> Str {
  :tighten                 | true  => "No order is tighter"
  :tighten                 | false => "No tighter order was found"
  :put_busy_first          | true  => "No order with the busy fields first is as small on both machines"
  :put_busy_first          | false => "No order was found that has the busy fields first and is as small"
  :tighten_with_busy_first | true  => "No order with the busy fields first is tighter"
  :tighten_with_busy_first | false => "No tighter order with the busy fields first was found"
}

fn why_no_offer(record: Record, suggestion: Suggestion) -> Str {
  if record.fields.size - record.fixed < 2 {
    return "It takes two fields that aren't pinned to make another order."
  }

  match (goal_of(record), suggestion.is_smallest) {
    (:tighten, true) => "With the pinned fields in place, no order shrinks on one machine without growing on the other."
    (:tighten_with_busy_first, true) => "With the pinned fields in place and the busy ones next, no order shrinks on one machine without growing on the other."
    (:tighten | :tighten_with_busy_first, false) => cut_short
    (:put_busy_first, true) => "With the pinned fields in place, every such order is larger on at least one machine, and a larger one is never suggested."
    (:put_busy_first, false) => "A larger order is never suggested. There are too many to try them all, so one that's no larger may still exist."
  }
}

fn gain(record: Record, order: [Field], side: Side) -> Text {
  machine = record.machines.at(side)
  (before, after) = (lay_out(record.fields, side).size, lay_out(order, side).size)
  var text = if before == after {
    "stays at {counted(before, "byte")}."
  } else {
    freed = memory_between(after, before, record, side)
    "{before.with_commas()} → {counted(after, "byte")}, which frees {freed}."
  }

  had = straddles_in_page(record.fields, side, machine)
  has = straddles_in_page(order, side, machine)
  if had != has {
    text += "\nStraddles per page: {had.with_commas()} → {has.with_commas()}."
  }

  if straddle_warning(record, order, side) is some(warning) { text += "\n{warning}." }
  text
}
