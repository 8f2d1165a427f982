import icons { Icon }
import ../commands
import ../hand
import ../picture/sprites { Mill }
import ../rules/building { Tool, dike_price, ditch_price, mill_price, stone_price }
import ../session
import ../undoing

pub view Tools() {
  <div class="tray tools" role="group" aria-label="Tools">
    <ToolButton tool={:dike} label="Dike" detail="ƒ{dike_price(1)}–{dike_price(3)}"/>
    <ToolButton tool={:ditch} label="Ditch" detail="ƒ{ditch_price}"/>
    <ToolButton tool={:mill} label="Mill" detail="ƒ{mill_price}"/>
    <ToolButton tool={:remove} label="Remove" detail="free"/>
    <ToolButton tool={none} label="Look" detail="depths"/>
    if session.now.rules.offers(:stone) {
      <ToolButton tool={:stone} label="Stone" detail="ƒ{stone_price}"/>
    }
    <div class="extras">
      <button
        class="ghost icon"
        aria-label="Undo"
        data-tip="Undo"
        disabled={not undoing.can_undo}
        on.click={commands.undo_or_redo(:back)}
      >
        <Icon name={icons.undo_2}/>
      </button>
      <button
        class="ghost icon"
        aria-label="Redo"
        data-tip="Redo"
        disabled={not undoing.can_redo}
        on.click={commands.undo_or_redo(:forward)}
      >
        <Icon name={icons.redo_2}/>
      </button>
    </div>
  </div>
}

view ToolButton(tool: Tool?, label: Str, detail: Str) {
  <button
    class="tool"
    aria-label={label}
    aria-pressed={hand.tool == tool}
    on.click={hand.choose(tool)}
  >
    <ToolPicture tool={tool}/>
    <span><b>{label}</b><small>{detail}</small></span>
  </button>
}

view ToolPicture(tool: Tool?) {
  <svg class="picture" viewBox="0 0 40 40" aria-hidden="true">
    match tool {
      none => {
        <path d="m25 25 9 9" stroke="#8a6240" stroke-width="4.5" stroke-linecap="round"/>
        <circle cx="17" cy="17" r="11" fill="#d3ecf3" stroke="#b98b3a" stroke-width="3"/>
      }
      some(:dike) => {
        <path d="M0 17q4-3 8 0t8 0v17H0z" fill="#529fb0"/>
        <path d="M5 34 16 9h9l9 20h6v5z" fill="#5b9645"/>
        <path d="M16 9h9" stroke="#d8c48a" stroke-width="3" stroke-linecap="round"/>
      }
      some(:ditch) => {
        <rect x="2" y="7" width="36" height="27" rx="5" fill="#9bc662"/>
        <path d="M2 26C20 28 18 12 38 15" fill="none" stroke="#3f6b3a" stroke-width="9"/>
        <path d="M2 26C20 28 18 12 38 15" fill="none" stroke="#58b4dc" stroke-width="6"/>
      }
      some(:mill) => <g transform="translate(20 36) scale(0.62)"><Mill is_turning={false}/></g>
      some(:remove) => {
        <path d="M31 8 17 22M28 5l7 7" stroke="#8a6240" stroke-width="3.5" stroke-linecap="round"/>
        <path d="m13 18 9 9q-7 10-17 8-2-10 8-17" fill="#7c8896"/>
      }
      some(:stone) => {
        <path d="M0 17q4-3 8 0t8 0v17H0z" fill="#529fb0"/>
        <path d="M3 34 14 9h12l11 25z" fill="#b4b9c0"/>
        <path
          d="M11 17h18M7 25.5h26M20 9v8m-4 0v8.5m8-8.5v8.5M12 26v8m8-8v8m8-8v8"
          stroke="#4c535e"
          stroke-width="1.4"
        />
        <path d="M14 9h12" stroke="#d8c48a" stroke-width="3" stroke-linecap="round"/>
      }
    }
  </svg>
}
