import widgets/toasts
import widgets/tooltips
import ./rules/pair { Side }
import ./views/advice { Advice }
import ./views/details { Details }
import ./views/field_list { FieldList }
import ./views/legend { Legend }
import ./views/machine_panel { MachinePanel }
import ./views/new_field { NewField }
import ./views/open_question { OpenQuestion }
import ./views/paste_dialog { PasteDialog }
import ./views/summary_bar { SummaryBar }
import ./views/toolbar { Toolbar }
import ./workspace

view Page() {
  <div
    class="page"
    role="presentation"
    on.keydown={toolbar.press(event)}
    on.focusout={workspace.stop_typing()}
    on.click={workspace.stop_typing()}
  >
    <header>
      <hgroup>
        <h1>"Where the " <mark>"Padding"</mark> " Goes"</h1>
        <p>"One record, two machines, and every byte accounted for."</p>
      </hgroup>
      <Toolbar/>
    </header>
    <main>
      if workspace.is_unreadable {
        <p class="alert warning" role="alert">
          "The record that was saved in this browser couldn't be read, so another is shown. Its text is in this site's local storage, and will be kept there if you go on."
        </p>
      }
      <div class="editor">
        <FieldList/>
        <NewField record={workspace.record}/>
      </div>
      <div class="results">
        if not workspace.record.fields.is_empty() {
          <Advice record={workspace.record} suggestion={workspace.suggestion}/>
        }
        <div class="machines">
          for side in Side.all {
            <MachinePanel fields={workspace.shown_fields} side={side}/>
          }
        </div>
        <Legend/>
      </div>
      if not workspace.record.fields.is_empty() {
        <div class="details">
          <Details record={workspace.record} order={workspace.shown_fields}/>
        </div>
        <SummaryBar record={workspace.record} fields={workspace.shown_fields}/>
      }
    </main>
    <PasteDialog/>
    if workspace.offered is not none {
      <OpenQuestion on.accept={workspace.accept_offer()} on.decline={workspace.decline_offer()}/>
    }
    <toasts.ToastList/>
    <tooltips.Tooltips/>
  </div>
}
