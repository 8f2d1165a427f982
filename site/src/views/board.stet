// The playing map, which hands each of its events to the pointer or the keys.
import ../hand
import ../picture/layout
import ../picture/scene { Scene }
import ../session
import ./frame { Frame, Framing }
import ./keys
import ./overlay { Overlay }
import ./pointer

pub view Board() {
  var framing = Framing {}

  fn press_key(event: KeyEvent) {
    if not keys.press(event) { return }
    pointer.yield_to_keys()
    if not hand.is_dragging { @framing.show_cursor() }
  }

  <Frame framing={edit @framing}>
    <div class="board">
      <Scene water={session.waters} origin={hand.last_worked}/>
      <svg
        id="board"
        viewBox="0 0 {layout.width} {layout.height}"
        role="application"
        aria-label="Map of the tidal flat"
        tabindex="0"
        on.keydown={press_key(event)}
        on.blur={hand.cancel_stroke()}
        on.contextmenu={pointer.on_context_menu(event)}
        on.pointerdown={pointer.on_down(event)}
        on.pointermove={pointer.on_move(event)}
        on.pointerup={pointer.on_up(event)}
        on.pointercancel={hand.cancel()}
        on.pointerleave={pointer.on_leave(event)}
        on.dblclick={pointer.keep_from_frame(event)}
      >
        <g pointer-events="none"><Overlay/></g>
      </svg>
    </div>
  </Frame>
}
