import router
import widgets/toasts
import widgets/tooltips
import ./desk
import ./rules/balance { Balance }
import ./rules/stories { Stories }
import ./stored
import ./views/adjustment_table { AdjustmentTable }
import ./views/answer { Answer }
import ./views/closing { Closing }
import ./views/lost_sheet { LostSheet }
import ./views/masthead { Masthead }
import ./views/notices { Refused, Unfinished }
import ./views/sharing
import ./views/sheet_form { SheetForm }
import ./views/story_rows { StoryRows }
import ./views/valley_chart { Valley }

// A link that's pasted into an open tab changes only the fragment, and doesn't load the page again.
task open_link {
  restart on router.fragment()

  sharing.open_link()
}

view Page() {
  <Masthead/>
  <main class="page-width desk" class.edited={desk.is_edited}>
    <SheetForm/>
    <div class="results">
      match desk.outcome {
        some(:balanced(balance)) => if desk.told is some(told) {
          <Results balance={balance} told={told}/>
        }
        some(:refused(refusal)) => if desk.sample is some(sample) and desk.told is some(told) {
          <Refused typed={desk.typed} sample={sample} refusal={refusal} suspected={desk.suspected}/>
          <StoryRows sample={sample} told={told} trials={desk.trials}/>
        }
        none => <Unfinished typed={desk.typed}/>
      }
    </div>
  </main>
  <LostSheet/>
  <toasts.ToastList/>
  <tooltips.Tooltips/>
}

view Results(balance: Balance, told: Stories) {
  <Answer
    typed={desk.typed}
    balance={balance}
    joint={told.joint}
    suspected={desk.suspected}
    decimals={stored.decimals}
  />
  <StoryRows sample={balance.sample} told={told} trials={desk.trials}/>
  <Valley best={balance} told={told}/>
  <AdjustmentTable typed={desk.typed} balance={balance}/>
  <Closing balance={balance} decimals={stored.decimals}/>
}
