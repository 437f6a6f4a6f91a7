// The notice that says why an errand was turned down. It keeps to the half of the window that Wait
// and Stop aren't in.
import page
import widgets/toasts
import ./rules/plan { Snag }
import ./words

var is_at_top = false

pub fn show(snag: Snag) {
  keep_clear()
  toasts.show(words.snag(snag), duration: 3s)
}

action keep_clear() {
  restart if running

  while page.rect("#time-buttons") is some(buttons) {
    @is_at_top = buttons.y > F64(Window.size().1) / 2.0
    await Window.wait_for(["scroll", "resize"])
  }
}

pub view Refusals() { <toasts.ToastList class.at-top={@is_at_top}/> }
