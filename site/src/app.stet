import ./desk
import ./views/answer { Answer }
import ./views/masthead { Masthead }
import ./views/sheet_form { SheetForm }

view Page() {
  <Masthead/>
  <main class="page-width desk">
    <SheetForm/>
    <div class="results">
      if desk.outcome is some(:balanced(balance)) { <Answer balance={balance}/> }
    </div>
  </main>
}
