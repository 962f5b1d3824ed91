// A popover in which a machine is invented.
import icons { Icon }
import widgets/menus
import ../rules/machine { LineSize, PageSize }
import ../rules/pair { Side }
import ../wording { machine_name }
import ../workspace

const line_sizes: [LineSize] = [16, 32, 64, 128, 256]
const page_sizes: [PageSize] = [4096, 8192, 16_384, 32_768, 65_536]

pub view MachineSettings(side: Side) {
  live machine = workspace.record.machines.at(side)

  <menus.Popover
    class="ghost small"
    aria-label="Change {machine_name(workspace.record, side)}"
    popup_label="Machine"
  >
    view label() {
      "{@machine.line_size} B lines, {@machine.page_size / 1024} KiB pages"
      <Icon name={icons.settings_2}/>
    }
    <div class="stack">
      <label>
        "Machine's name"
        <input
          maxlength="20"
          value={@machine.name}
          on.input={workspace.type_in(it => it.machines.at(side).name = copy value)}
        />
      </label>
      <label>
        "Cache line"
        <select
          value={@machine.line_size}
          on.change={workspace.change(it => it.machines.at(side).line_size = value)}
        >
          for size in line_sizes { <option value="{size}">"{size} bytes"</option> }
        </select>
      </label>
      <label>
        "Memory page"
        <select
          value={@machine.page_size}
          on.change={workspace.change(it => it.machines.at(side).page_size = value)}
        >
          for size in page_sizes { <option value="{size}">"{size / 1024} KiB"</option> }
        </select>
      </label>
      <small>"Memory is fetched a cache line at a time, and handed out a page at a time."</small>
    </div>
  </menus.Popover>
}
