// Takes a struct, asks what its text doesn't say, and puts it in place of the record.
import icons { Icon }
import extra/code_view
import widgets/dialog
import ../c/cursor { Refusal }
import ../c/declaration { answers_for }
import ../c/paste { pasted, questions_in }
import ../workspace
import ./number_box { HeldWhileRefusing }
import ./open_question { OpenQuestion }
import ./replies { Replies, Reply, answers_with, first_reply }

type Stage = closed | editing | confirming

var stage = Stage.closed

// These stay until the struct is taken, even if the dialog is closed.
var entered = ""
var replies: List<Reply> = []

var refusal: Refusal? = none
var lacks_answers = false

// They may have been filled in from a record that's no longer there.
task forget_replies {
  restart on workspace.record

  if @stage == :closed { @replies = [] }
}

// The button is pressed once to see the questions, if there are any, and again to answer them.
fn submit(is_confirmed: Bool) {
  (@stage, @refusal, @lacks_answers) = (:editing, none, false)
  record = copy workspace.record
  questions = questions_in(@entered, record) catch e {
    @refusal = e
    return
  }

  known = answers_for(@entered, record)
  were_all_shown = questions.all(question => @replies.any(reply => reply.question == question))
  @replies = questions.map(
    question => @replies.first_where(it => it.question == question)
      else first_reply(question, known)
  )
  if not were_all_shown { return Window.focus("replies") }

  found = pasted(@entered, answers_with(@replies, record.answers), record) catch e {
    @refusal = e
    return
  }

  next = found else {
    @lacks_answers = true
    return
  }

  if workspace.would_lose_work(next) and not is_confirmed {
    @stage = :confirming
  } else {
    workspace.change(it => it = next)
    (@stage, @entered, @replies) = (:closed, "", [])
  }
}

fn marks_for(refused: Refusal?, whole: Str) -> List<code_view.Mark> {
  line = refused?.line else return []
  end = whole.lines().get(line - 1)?.size else return []
  [code_view.Mark { line, start: 0, end }]
}

pub view PasteButton() {
  <button on.click={@stage = :editing}><Icon name={icons.clipboard_paste}/>"Paste a struct"</button>
}

pub view PasteDialog() {
  if @stage != :closed {
    <dialog.Dialog class="paste" aria-label="Paste a struct" on.close={@stage = :closed}>
      <PasteForm/>
    </dialog.Dialog>
  }
  if @stage == :confirming {
    <OpenQuestion on.accept={submit(true)} on.decline={@stage = :editing}/>
  }
}

view PasteForm() {
  var is_refusing = false

  <form on.submit={submit(false)}>
    <hgroup>
      <h2>"Paste a struct"</h2>
      <p>
        "One C " <code>"struct name \{ … };"</code> " will replace the record's name and fields."
      </p>
    </hgroup>
    // Tab indents here, so Escape has to be the way out of the box before it closes the dialog.
    <code_view.CodeField
      aria-label="The struct's text"
      language="c"
      indent="\t"
      autofocus
      value={edit @entered}
      marks={marks_for(@refusal, @entered)}
      on.input={@refusal = none}
      on.keydown.escape.prevent={Window.focus("show-fields")}
    />
    <small class="muted wide-only">"Tab indents, and Escape leaves the box."</small>
    if not @replies.is_empty() {
      <Replies replies={edit @replies} on.refuse={@is_refusing = value}/>
    }
    if @refusal is some(refusal) {
      <p class="alert danger" role="alert">"Line {refusal.line}: {refusal.why}"</p>
    } else if @lacks_answers {
      <p class="alert danger" role="alert">"Every box needs a number, since nothing is guessed."</p>
    }
    <footer>
      <button type="button" on.click={@stage = :closed}>"Cancel"</button>
      <HeldWhileRefusing is_refusing={@is_refusing}>
        <button id="show-fields" class="primary">"Show its fields"</button>
      </HeldWhileRefusing>
    </footer>
  </form>
}
