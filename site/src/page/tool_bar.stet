import icons { Icon }
import ../editing/tool { Tool }
import ./studio

pub view ToolBar() {
  <div class="segmented" role="group" aria-label="Tool">
    for choice in Tool.all {
      <button aria-pressed={choice == studio.tool} on.click={studio.choose_tool(choice)}>
        <Icon name={icon_of(choice)}/>
        {choice.title}
      </button>
    }
  </div>
}

table icon_of(choice: Tool) -> icons.Drawing {
  :draw    => icons.pencil
  :adjust  => icons.spline_pointer
  :recolor => icons.paintbrush
  :move    => icons.move
}
