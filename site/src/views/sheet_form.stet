// The assay sheet, where the lab's figures are entered.
import icons { Icon }
import ../desk
import ../history { Direction }
import ../rules/assay { Metal, Stream }
import ../rules/findings { Conclusion }
import ../rules/sheet { Field, Sheet }
import ./earlier_sheets { EarlierSheets }
import ./element { Element }
import ./glance { Glance }

// There's no conclusion while the sheet is unfinished.
pub view SheetForm(conclusion: Conclusion?) {
  <section class="sheet panel" aria-labelledby="sheet-title">
    <header>
      <h2 id="sheet-title">"Assay sheet"</h2>
      <HistoryButton direction={:back} is_enabled={history.can_go_back}/>
      <HistoryButton direction={:forward} is_enabled={history.can_go_forward}/>
      <button class="ghost small" disabled={desk.typed == Sheet {}} on.click={desk.clear()}>
        "Clear"
      </button>
    </header>
    if not desk.earlier.is_empty() { <EarlierSheets/> }
    <div class="tonnes">
      <span>"Ore fed"</span>
      <NumberField field={:tonnes}/>
      <span class="muted">"tonnes"</span>
    </div>
    <Advice field={:tonnes}/>
    for metal in Metal.all { <MetalFields metal={metal}/> }
    <p class="footnote">
      "An uncertainty is one standard deviation, in percentage points. A fixed grade never moves. One that's set aside isn't used, and may be blank."
    </p>
    <Glance conclusion={conclusion}/>
  </section>
}

view HistoryButton(direction: Direction, is_enabled: Bool) {
  <button
    class="ghost small icon"
    aria-label={direction.button}
    data-tip={direction.button}
    disabled={not is_enabled}
    on.click={desk.go(direction)}
  >
    <Icon name={if direction == :back { icons.undo_2 } else { icons.redo_2 }}/>
  </button>
}

view MetalFields(metal: Metal) {
  live outlier = desk.typed.outlier(metal)

  <div role="group" aria-label={metal.label} class="metal">
    <div class="line heading">
      <h3><Element metal={metal}/>{metal.label}</h3>
      <span>"Grade %"</span>
      <span>"±"</span>
      <span>"Fixed"</span>
      <span class="aside">"Set aside"</span>
    </div>
    for stream in Stream.all { <ReadingFields metal={metal} stream={stream}/> }
    if @outlier is some(side) {
      <p class="flag"><Icon name={icons.flag}/>"The feed is {side.name} than both products."</p>
    }
  </div>
}

view ReadingFields(metal: Metal, stream: Stream) {
  live is_fixed = desk.typed.entry(metal, stream).is_fixed
  live is_set_aside = desk.typed.entry(metal, stream).is_set_aside

  <div class="line">
    <span>{stream.label}</span>
    <NumberField field={:grade(metal, stream)}/>
    <NumberField field={:uncertainty(metal, stream)} is_disabled={@is_fixed}/>
    <label class="lock" class.locked={@is_fixed}>
      <input
        type="checkbox"
        aria-label="Fix {metal.name} in the {stream.name}"
        checked={@is_fixed}
        disabled={@is_set_aside}
        on.change={desk.set_fixed(metal, stream, checked)}
      />
      <Icon name={if @is_fixed { icons.lock } else { icons.lock_open }}/>
    </label>
    <input
      type="checkbox"
      role="switch"
      aria-label="Set aside {metal.name} in the {stream.name}"
      checked={@is_set_aside}
      disabled={@is_fixed}
      on.change={desk.set_aside(metal, stream, checked)}
    />
  </div>
  <Advice field={:grade(metal, stream)}/>
  <Advice field={:uncertainty(metal, stream)}/>
}

// An empty field isn't marked as wrong, since it may just not have been reached yet.
fn is_wrong(typed: Sheet, field: Field) -> Bool {
  typed.mistake(field) is some(mistake) and mistake != :blank
}

view NumberField(field: Field, is_disabled: Bool = false) {
  <input
    class.dimmed={desk.typed.is_set_aside(field)}
    inputmode="decimal"
    autocomplete="off"
    aria-label={field.label()}
    aria-invalid={is_wrong(desk.typed, field)}
    disabled={is_disabled}
    value={desk.typed.text(field)}
    on.input={desk.write(field, value)}
    on.blur={history.stop_typing()}
  />
}

view Advice(field: Field) {
  if desk.typed.mistake(field) is some(mistake) and is_wrong(desk.typed, field) {
    <p class="advice" role="alert">"{field.label()} {mistake.advice}"</p>
  }
}
