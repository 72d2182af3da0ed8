import ../rules/estate { ServerId }
import ../workspace

// A server's name, in a color that it has all over the page.
pub view ServerTag(id: ServerId) {
  position = workspace.plan.servers.position(id) else return

  <span class="badge server-tag hue-{position % 6 + 1}">{workspace.plan.servers[id].name}</span>
}
