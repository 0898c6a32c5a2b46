// Lets one press both take what was typed and do what its button says.
//
// A field hands on its entry when it loses the focus, which is usually as a press begins. The entry
// can then move or remove the button, and the press would end on something else. So the field keeps
// the focus until the press has become a click, and gives it up just before the button hears that.
import browser

pub fn hold_entries_until_click() {
  document.on_mousedown(
    press => if button_pressed_after_typing(press) is not none { press.prevent_default() },
    capture: true,
  )
  document.on_click(
    press => if button_pressed_after_typing(press) is some(button) {
      button.focus(focus_visible: false, prevent_scroll: true)
    },
    capture: true,
  )
}

fn button_pressed_after_typing(press: MouseEvent) -> Element? {
  focused = try document.active_element
  if not focused.matches("input:not([type=range])") { return none }
  pressed = try press.target?.as<Element>()
  pressed.closest("button")
}
