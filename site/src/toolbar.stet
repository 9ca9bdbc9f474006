// The buttons for the tools.
import icons { Icon }

import ./game
import ./hand
import ./tools { Tool }

pub view Toolbar() {
  <div class="tools" role="group" aria-label="Tools">
    for tool in Tool.all {
      <button
        class="plain"
        aria-label={tool.label}
        aria-pressed={tools.held == tool}
        disabled={game.has_arrived and tool != :look}
        on.click={hand.pick_up(tool)}
      >
        <ToolIcon tool={tool}/>
        <span>{tool.label}</span>
        if tool.builds is some(kind) {
          <small class.short={kind.beams > game.spare_beams}>
            {kind.beams.with_noun("beam", "beams")}
          </small>
        }
      </button>
    }
    <button class="plain" disabled={not game.can_undo} on.click={game.undo_last()}>
      <Icon name={icons.undo_2}/>
      <span>"Undo"</span>
    </button>
  </div>
}

view ToolIcon(tool: Tool) {
  match tool {
    :look => <Icon name={icons.eye}/>
    :home => <Icon name={icons.house}/>
    :school => <Icon name={icons.school}/>
    :orchard => <Icon name={icons.apple}/>
    :lane => <Icon name={icons.route}/>
    :take_down => <Icon name={icons.hammer}/>
    :move => <Icon name={icons.arrow_left_right}/>
  }
}
