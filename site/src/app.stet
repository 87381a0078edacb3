import locale
import time
import ./paper/form { Form }
import ./plan { Plan }
import ./sheet { Sheet }

var today = locale.local_date(Clock.now()) else time.date(Clock.now())

view Page() {
  <main><Form plan={Plan.sample()} sheet={Sheet(Plan.sample())} day={@today}/></main>
}
