// A box for a whole number, which either takes what's typed as it's written, or refuses it in
// words. It's a text field, since Chromium's number fields drop the k of "4k" without telling the
// page.
import widgets/floating
import ../rules/limits { Quantity }

// Only the box that has the focus can be refusing, so they can share an id.
const sentence_id = "refusal"

// `on.enter` comes at each key, with the number to use. While the text is refused, that's the
// number from before the edit, and not the digits that were typed so far. `on.refuse` says whether
// it is. A box may start with no number, and then `on.clear` comes in place of that earlier one.
pub view NumberBox(
  number: Int?,
  quantity: Quantity,
  on.enter: Int,
  on.clear,
  on.refuse: Bool,
  ...input,
) {
  var typed = number
  var before = number
  var is_edited = false

  // Text that's no number is none already, so it takes a new field to make it blank again.
  var times_blanked = 0
  live is_refused = @is_edited and not (@typed is some(it) and 1 <= it <= quantity.most)
  live meant = if @is_refused { @before } else { @typed }

  // The number can also be changed by Undo, by a button or in another tab.
  task follow_number {
    restart on number

    if number != @meant { settle(number) }
  }

  fn settle(settled: Int?) {
    if @is_refused and settled is none { @times_blanked += 1 }
    (@typed, @before, @is_edited) = (settled, settled, false)
    on.refuse(false)
  }

  fn report() {
    @is_edited = true
    if @meant is some(meant) { on.enter(meant) } else { on.clear() }
    on.refuse(@is_refused)
  }

  fn step(by: Int) {
    settle(((@meant else 0) + by).clamp(1, quantity.most))
    report()
  }

  <input
    key={@times_blanked}
    inputmode="numeric"
    autocomplete="off"
    aria-invalid={@is_refused}
    aria-describedby={if @is_refused { sentence_id } else { none }}
    value={edit @typed}
    on.input={report()}
    on.keydown.up.prevent={step(1)}
    on.keydown.down.prevent={step(-1)}
    on.keydown.enter={if @is_refused { event.prevent_default() } else { settle(@meant) }}
    on.blur={settle(@meant)}
    ...
  />
  // It floats, so that nothing moves from under a click when it goes.
  if @is_refused {
    <floating.Panel
      id={sentence_id}
      anchor={floating.element_before(sentence_id)}
      placement={floating.Placement { side: :top, align: :center }}
      popup_class="refusal"
      stops_clicks={false}
    >
      <span role="alert">{quantity.sentence()}</span>
    </floating.Panel>
  }
}

// Goes around a form's buttons. While one of its boxes is refusing, a press here sends nothing, and
// leaves the focus in that box. Otherwise it would go back to its old number, and the click would
// send the form with that.
pub view HeldWhileRefusing(is_refusing: Bool, children: view()) {
  <div
    class="held"
    role="presentation"
    on.mousedown={if is_refusing { event.prevent_default() }}
    on.click={if is_refusing { event.prevent_default() }}
  >
    children()
  </div>
}
