import ./views/masthead { Masthead }
import ./views/sheet_form { SheetForm }

view Page() {
  <Masthead/>
  <main class="page-width desk">
    <SheetForm/>
  </main>
}
