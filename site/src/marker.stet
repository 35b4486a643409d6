// The marker for the one percent line. It waits above the list until it's placed.
//
// It takes its place among the rows by CSS order, and never moves in the document, so it keeps the
// focus and the pointer as it goes.
import browser
import icons { Icon }
import page
import extra/sortable/dragging
import ./desk
import ./highlights { first_clue }

pub view Marker() {
  var handle: HTMLElement? = none
  live line = desk.line else 0
  live drag = dragging.drag<Int>(
    on.lift: Window.focus("marker"),
    on.follow: aim(),
    on.drop: desk.place_marker(@line),
    on.cancel: call_off(),
  )

  fn aim() { desk.preview_line(rows_above(@drag.pointer.y)) }

  fn call_off() {
    @drag.stop()
    desk.preview_line(none)
  }

  // A drag gets no last event if the chart goes away in the middle of it.
  task forget_lost_drag { desk.preview_line(none) }

  task scroll_at_edges {
    run while @drag.is_lifted

    var last_frame = await Window.next_frame()
    loop {
      now = await Window.next_frame()
      if @handle is some(element) { @drag.scroll_near_edges(element, now - last_frame) }
      last_frame = now
      if @drag.is_lifted { aim() }
    }
  }

  <div class="marker" class.placed={@line > 0} class.held={@drag.is_lifted} style.order={2 * @line}>
    <div
      id="marker"
      role="slider"
      tabindex="0"
      aria-label="1% line"
      aria-orientation="vertical"
      aria-valuemin="0"
      aria-valuemax={desk.main_rows.size}
      aria-valuenow={@line}
      aria-valuetext={describe(@line)}
      on.mount={@handle = element}
      on.pointerdown={@drag.begin(0, event.handle, on_handle: true)}
      on.keydown={
        if event.key == "Escape" { call_off() } else if not @drag.is_lifted { move_by_key(event) }
      }
    >
      <span class="grip"><Icon name={icons.grip_horizontal}/>"1% line"</span>
      if @line == 0 {
        <span class="hint">"Drag it down to where you think 1% falls"</span>
      } else {
        <span class="hint">
          <span>"↑ 1% or more, in order"</span>
          <span>"↓ 1% or less, in any order"</span>
        </span>
      }
    </div>
    <MarkerButton is_placed={@line > 0}/>
  </div>
}

view MarkerButton(is_placed: Bool) {
  if is_placed {
    <button class="ghost small" aria-label="Remove the 1% line" on.click={jump_to(0)}>
      "Remove"
    </button>
  } else if first_clue(desk.main_rows) is some(at) and at > 0 {
    <button
      class="ghost small"
      data-tip="{desk.main_rows[at].name} is rarely used above 1%, so the line is probably no lower than that."
      on.click={jump_to(at)}
    >
      <Icon name={icons.lightbulb}/>"Suggest"
    </button>
  }
}

fn describe(line: Size) -> Text {
  if line == 0 { "Not placed" } else { "After {desk.main_rows[line - 1].name}" }
}

// How many rows of the main list have their middles above this height in the window.
fn rows_above(y: F64) -> Size {
  var count = 0
  while count < desk.main_list.size()
      and page.rect("#row-{desk.main_list.start + count}") is some(row)
      and row.y + row.height / 2.0 < y {
    count += 1
  }

  count
}

fn move_by_key(event: KeyEvent) {
  (line, last) = (desk.line else 0, desk.main_rows.size)
  wanted = match event.key {
    "ArrowDown" | "ArrowRight" => min(line + 1, last)
    "ArrowUp" | "ArrowLeft" => max(line - 1, 0)
    "Home" => 0
    "End" => last
    else => return
  }

  event.prevent_default()
  jump_to(wanted)
}

pub action jump_to(line: Size) {
  restart if running

  desk.place_marker(line)
  await next_draw()
  Window.focus("marker")
  Window.scroll_into_view("marker")
}
