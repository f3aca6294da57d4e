// Why something was refused. It's brought into view as it appears, and again whenever its words or
// the count of `tries` change. Only one shows at a time, so the id is its own.
pub view Reason(text: Str, tries: Int = 1, ...p) {
  task bring_into_view {
    restart on text, tries

    Window.scroll_into_view("reason")
  }

  <p id="reason" class="alert danger" role="alert" ...>{text}</p>
}
