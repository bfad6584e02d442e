// A button that counts each tap, where a browser sends no click while a second finger is down.
import browser
import page { Rect }
import ../play/dialogs

const wobble = 4.0

// A browser gives a button a touch that has just missed it, so the area grows to take that in.
fn area_for(button: HTMLElement, touch: Touch) -> Rect {
  (box, x, y) = (button.get_bounding_client_rect(), touch.client_x, touch.client_y)
  miss = max(max(box.left - x, x - box.right), max(box.top - y, y - box.bottom))
  margin = if miss > 0.0 { miss + wobble } else { 0.0 }
  Rect {
    x: box.x - margin,
    y: box.y - margin,
    width: box.width + 2.0 * margin,
    height: box.height + 2.0 * margin,
  }
}

fn is_within(touch: Touch, area: Rect) -> Bool {
  0.0 <= touch.client_x - area.x <= area.width and 0.0 <= touch.client_y - area.y <= area.height
}

pub view TapButton(children: view(), on.press, ...button) {
  // The area that each finger on the button has to stay in.
  var areas = Map<Int, Rect>()

  // Pointer events won't do, since they all stop once any finger begins to scroll or zoom.
  fn follow_fingers(button: HTMLElement) {
    button.on_touchstart(event => {
      for touch in event.changed_touches {
        if button.contains(touch.target.as<Node>()) {
          @areas[touch.identifier] = area_for(button, touch)
        }
      }
    })

    button.on_touchmove(event => {
      for touch in event.changed_touches {
        if @areas.get(touch.identifier) is some(area) and not is_within(touch, area) {
          @areas.swap_remove(touch.identifier)
        }
      }
    })

    button.on_touchcancel(event => {
      for touch in event.changed_touches { @areas.swap_remove(touch.identifier) }
    })

    button.on_touchend(event => {
      // A click would count the tap again, and not every browser marks one as a finger's.
      if event.cancelable { event.prevent_default() }
      for touch in event.changed_touches {
        area = @areas.swap_remove(touch.identifier) else continue
        if is_within(touch, area) and dialogs.current is none { on.press() }
      }
    })
  }

  <button ... on.click={if not event.touch { on.press() }} on.mount={follow_fingers(element)}>
    children()
  </button>
}
