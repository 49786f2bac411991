// The warning that the browser couldn't keep a sheet that a link, an example, an earlier sheet,
// Undo or Redo replaced.
import widgets/toasts
import ../desk

// It's shown afresh for each sheet that's lost, even if the last warning was dismissed.
pub view LostSheet() {
  task warn {
    restart on desk.way_back, desk.sheet_number

    way_back = desk.way_back else return
    message =
      "This browser couldn't keep the sheet that was replaced. {way_back.button} brings it back."
    _ = await toasts.show_with_button(message, "OK", kind: :error, duration: 0s)
  }
}
