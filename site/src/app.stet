import ./views/lens { Lens }
import ./views/kit { Kit }
import ./views/overview { Overview }
import ./views/rock { Rock }

view Page() {
  <main class="dig dark">
    <header class="masthead">
      <h1>"Tracks in the Riverbed"</h1>
    </header>
    <div class="study">
      <Rock/>
      <Overview/>
      <div class="desk"><Kit/><Lens/></div>
    </div>
  </main>
}
