import icons { Icon }
import ../hand
import ../picture/sprites { Mill }
import ../rules/building { Tool, dike_price, ditch_price, mill_price }
import ../session

table label(tool: Tool) -> Str {
  :dike   => "Dike"
  :ditch  => "Ditch"
  :mill   => "Mill"
  :remove => "Remove"
}

fn price_tag(tool: Tool) -> Text {
  match tool {
    :dike => "ƒ{dike_price(1)}–{dike_price(3)}"
    :ditch => "ƒ{ditch_price}"
    :mill => "ƒ{mill_price}"
    :remove => "free"
  }
}

pub view Tools() {
  <div class="tray tools" role="group" aria-label="Tools">
    for tool in Tool.all {
      <button
        class="tool"
        aria-label={label(tool)}
        aria-pressed={hand.tool == tool}
        on.click={hand.choose(tool)}
      >
        <ToolPicture tool={tool}/>
        <span><b>{label(tool)}</b><small>{price_tag(tool)}</small></span>
      </button>
    }
    <div class="extras">
      <button
        class="ghost icon"
        aria-label="Undo"
        disabled={not session.can_undo}
        on.click={session.step_back()}
      >
        <Icon name={icons.undo_2}/>
      </button>
      <button
        class="ghost icon"
        aria-label="Redo"
        disabled={not session.can_redo}
        on.click={session.step_forward()}
      >
        <Icon name={icons.redo_2}/>
      </button>
    </div>
  </div>
}

view ToolPicture(tool: Tool) {
  <svg class="picture" viewBox="0 0 40 40" aria-hidden="true">
    match tool {
      :dike => {
        <path d="M0 17q4-3 8 0t8 0v17H0z" fill="#529fb0"/>
        <path d="M5 34 16 9h9l9 20h6v5z" fill="#5b9645"/>
        <path d="M16 9h9" stroke="#d8c48a" stroke-width="3" stroke-linecap="round"/>
      }
      :ditch => {
        <rect x="2" y="7" width="36" height="27" rx="5" fill="#9bc662"/>
        <path d="M2 26C20 28 18 12 38 15" fill="none" stroke="#3f6b3a" stroke-width="9"/>
        <path d="M2 26C20 28 18 12 38 15" fill="none" stroke="#58b4dc" stroke-width="6"/>
      }
      :mill => <g transform="translate(20 36) scale(0.62)"><Mill is_turning={false}/></g>
      :remove => {
        <path d="M31 8 17 22M28 5l7 7" stroke="#8a6240" stroke-width="3.5" stroke-linecap="round"/>
        <path d="m13 18 9 9q-7 10-17 8-2-10 8-17" fill="#7c8896"/>
      }
    }
  </svg>
}
