import router
import widgets/toasts
import widgets/tooltips
import ./desk
import ./rules/findings { Findings }
import ./stored
import ./views/adjustment_table { AdjustmentTable }
import ./views/answer { Answer }
import ./views/closing { Closing }
import ./views/lost_sheet { LostSheet }
import ./views/masthead { Masthead }
import ./views/notices { Refused, Unfinished }
import ./views/sharing
import ./views/sheet_form { SheetForm }
import ./views/story_rows { StoryRows }
import ./views/valley_chart { Valley }

// A link that's pasted into an open tab changes only the fragment, and doesn't load the page again.
task open_link {
  restart on router.fragment()

  sharing.open_link()
}

view Page() {
  // The sample is a step of its own, so that a key that changes no figure recalculates nothing.
  live sample = desk.typed.sample()
  live findings = @sample.map(it => Findings(it))

  <Masthead/>
  <main class="page-width desk" class.edited={desk.is_edited}>
    <SheetForm conclusion={@findings?.conclusion}/>
    <div class="results">
      if @findings is some(found) {
        <Results found={found}/>
      } else {
        <Unfinished typed={desk.typed}/>
      }
    </div>
  </main>
  <LostSheet/>
  <toasts.ToastList/>
  <tooltips.Tooltips/>
}

view Results(found: Findings) {
  match found.conclusion {
    :answered(balance, joint) => {
      <Answer
        typed={desk.typed}
        balance={balance}
        joint={joint}
        suspected={found.suspected}
        decimals={stored.decimals}
      />
      <StoryRows sample={found.sample} told={found.told} trials={found.trials}/>
      <Valley best={balance} joint={joint} axis={found.told.axis}/>
      <AdjustmentTable typed={desk.typed} balance={balance}/>
      <Closing balance={balance} decimals={stored.decimals}/>
    }
    :refused(refusal) => {
      <Refused
        typed={desk.typed}
        sample={found.sample}
        refusal={refusal}
        suspected={found.suspected}
      />
      <StoryRows sample={found.sample} told={found.told} trials={found.trials}/>
    }
  }
}
