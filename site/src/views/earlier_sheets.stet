// The way back to a sheet that an example or a link took the place of.
import icons { Icon }
import widgets/menus
import ../desk
import ../rules/assay { Metal }
import ../rules/figures { grouped, trimmed }
import ../rules/numerals { read_tonnes }
import ../rules/sheet { Sheet }

fn figure(typed: Str) -> Text {
  if typed.is_blank() { "?" } else { typed.trim().first_bytes(14) }
}

// One that was refused, such as "96,000", could be taken two ways, so it isn't repeated here.
fn tonnage(typed: Str) -> Text {
  tonnes = read_tonnes(typed) catch _ { return "?" }
  grouped(trimmed("{tonnes}"))
}

// A sheet has no name, so it goes by its feed.
fn title(it: Sheet) -> Text {
  grades = Metal.all.map(metal => "{metal.symbol} {figure(it.entry(metal, :feed).grade)}")
  "{tonnage(it.tonnes)} t · {grades.join(" · ")}"
}

pub view EarlierSheets() {
  <menus.Menu class="small">
    view label() { <Icon name={icons.archive}/>"Earlier sheets" }
    for i, it in desk.earlier key i {
      <menus.MenuItem on.click={desk.open(it)}><span>{title(it)}</span></menus.MenuItem>
    }
  </menus.Menu>
}
