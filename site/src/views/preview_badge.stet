// Goes on the top edge of anything that draws `workspace.shown_fields`.
import ../workspace

pub view PreviewBadge() {
  if workspace.is_previewing { <span class="badge primary">"In the suggested order"</span> }
}
