import widgets/toasts
import widgets/tooltips
import ./desk
import ./views/adjustment_table { AdjustmentTable }
import ./views/answer { Answer }
import ./views/closing { Closing }
import ./views/masthead { Masthead }
import ./views/notices { Refused, Unfinished }
import ./views/sharing
import ./views/sheet_form { SheetForm }
import ./views/story_rows { Stories }
import ./views/valley_chart { Valley }

task open_link { sharing.open_link() }

view Page() {
  <Masthead/>
  <main class="page-width desk">
    <SheetForm/>
    <div class="results">
      match desk.outcome {
        some(:balanced(balance)) => {
          <Answer balance={balance}/>
          <Stories sample={balance.sample} best={balance.split}/>
          <Valley best={balance}/>
          <AdjustmentTable balance={balance}/>
          <Closing balance={balance}/>
        }
        some(:refused(refusal)) => if desk.sample is some(sample) {
          <Refused sample={sample} refusal={refusal}/>
          <Stories sample={sample} best={none}/>
        }
        none => <Unfinished typed={desk.typed}/>
      }
    </div>
  </main>
  <toasts.ToastList/>
  <tooltips.Tooltips/>
}
