// Ways to take an answer away, and to open one that someone has sent.
import browser
import icons { Icon }
import router
import widgets/toasts
import ../desk
import ../rules/balance { Balance }
import ../rules/link
import ../rules/report
import ../rules/sheet { Sheet }
import ../rules/tally { Decimals }
import ../stored

const from_link = "These assays came from the link."

// A browser keeps what follows a # from the host. Older links have their assays after a ?.
fn linked_assays() -> Text? {
  fragment = router.fragment()
  Text(fragment.strip_prefix("assays=") else return router.query("assays"))
}

pub fn open_link() {
  text = linked_assays() else return
  report_damage.stop()

  // The figures leave the address, or a reload would put them back over later changes.
  router.replace("/")
  if link.read(text) is some(sent) {
    if link.write(sent) == link.write(desk.typed) { return }
    desk.open(sent)
    if desk.way_back is none { report_link() } else { toasts.show(from_link, duration: 10s) }
  } else {
    report_damage()
  }
}

// The next link may be pasted with no reload, and only a toast with a button can be taken back.
action report_damage() {
  restart if running

  message = "That link is damaged, so the sheet hasn't changed."
  _ = await toasts.show_with_button(message, "OK", kind: :error, duration: 0s)
}

action report_link() {
  restart if running

  message = "{from_link} Any figures that they replaced are under Earlier sheets."
  _ = await toasts.show_with_button(message, "OK", duration: 10s)
}

// That notice stops being true once a sheet that's replaced can't be kept.
task take_back_link_notice {
  run while desk.way_back is not none

  report_link.stop()
}

action copy_link(typed: Sheet) {
  skip if running

  if await Clipboard.write("{window.origin}/#assays={link.write(typed)}") {
    toasts.show("Copied a link that holds these assays.", kind: :success)
  } else {
    toasts.show("This browser wouldn't copy the link.", kind: :error)
  }
}

pub view Sharing(typed: Sheet, balance: Balance, decimals: Decimals) {
  <div class="sharing row">
    <label>
      "Tonnages"
      <select value={decimals} on.change={stored.choose_decimals(value)}>
        for choice in Decimals.all { <option value={choice.name}>{choice.label}</option> }
      </select>
    </label>
    <button class="small" on.click={copy_link(typed)}>
      <Icon name={icons.link}/>"Copy link"
    </button>
    <button
      class="small"
      on.click={Files.download(
        File([report.as_csv(typed, balance, decimals)], "metal-balance.csv")
      )}
    >
      <Icon name={icons.download}/>"Download CSV"
    </button>
    <button class="small" on.click={Window.print()}><Icon name={icons.printer}/>"Print"</button>
  </div>
}
