import ./state/asking
import ./views/questions { Questions }
import ./views/lens { Lens }
import ./views/kit { Kit }
import ./views/overview { Overview }
import ./views/rock { Rock }

task begin { asking.open(0) }

view Page() {
  <main class="dig dark">
    <header class="masthead">
      <h1>"Tracks in the Riverbed"</h1>
    </header>
    <div class="study">
      <Rock/>
      <Overview/>
      <div class="desk"><Kit/><Lens/><Questions/></div>
    </div>
  </main>
}
