// All that the page shows of the record on one machine.
import ../rules/field { Field }
import ../rules/layout { Layout, lay_out }
import ../rules/machine { Machine, memory_for, slab_for }
import ../rules/pair { Side }
import ../wording { machine_name, memory }
import ../workspace
import ./machine_settings { MachineSettings }
import ./map_view { ByteMap }
import ./page_map { PageMap, RecordPicker }
import ./preview_badge { PreviewBadge }

pub view MachinePanel(fields: [Field], side: Side) {
  var chosen_record = 0
  live machine = workspace.record.machines.at(side)
  live name = machine_name(workspace.record, side)
  live layout = lay_out(fields, side)

  <section
    class="panel machine-{side.name}"
    class.previewing={workspace.is_previewing}
    aria-label={@name}
  >
    <PreviewBadge/>
    <header>
      <h2>{@name}</h2>
      <MachineSettings side={side}/>
    </header>
    if fields.is_empty() {
      <p class="empty">"Add a field, and its bytes will show here."</p>
    } else {
      records = slab_for(@layout.size, @machine.page_size).records
      shown = min(@chosen_record, records - 1)
      <Figures layout={@layout} machine={@machine}/>
      // The map's height changes from record to record, so the slider would jump if it were below.
      <RecordPicker
        records={records}
        record_size={@layout.size}
        name={@name}
        shown={shown}
        on.show={@chosen_record = value}
      />
      <ByteMap
        fields={fields}
        layout={@layout}
        start={shown * @layout.size}
        line_size={@machine.line_size}
        label="Byte map on {@name}"
      />
      <PageMap
        fields={fields}
        layout={@layout}
        machine={@machine}
        name={@name}
        shown={shown}
        on.show={@chosen_record = value}
      />
    }
  </section>
}

view Figures(layout: Layout, machine: Machine) {
  slab = slab_for(layout.size, machine.page_size)
  padding = layout.padding()

  <dl class="figures">
    <div><dt>"fields"</dt><dd>{(layout.size - padding).with_commas()}</dd></div>
    <div class="plus wasted"><dt>"padding"</dt><dd>{padding.with_commas()}</dd></div>
    <div class="equals"><dt>"bytes in all"</dt><dd>{layout.size.with_commas()}</dd></div>
  </dl>
  <p class="footprint">
    if slab.pages == 1 {
      <b>{slab.records.with_commas()}</b>" per page, "
    } else {
      <b>{slab.pages.with_commas()}</b>" pages each, "
    }
    <b>{memory(memory_for(workspace.record.copies, layout.size, machine.page_size))}</b>
    " for {workspace.record.copies.with_commas()}"
  </p>
}
