import ./desk
import ./views/answer { Answer }
import ./views/masthead { Masthead }
import ./views/notices { Refused, Unfinished }
import ./views/sheet_form { SheetForm }

view Page() {
  <Masthead/>
  <main class="page-width desk">
    <SheetForm/>
    <div class="results">
      match desk.outcome {
        some(:balanced(balance)) => <Answer balance={balance}/>
        some(:refused(refusal)) => if desk.sample is some(sample) {
          <Refused sample={sample} refusal={refusal}/>
        }
        none => <Unfinished typed={desk.typed}/>
      }
    </div>
  </main>
}
