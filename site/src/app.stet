import widgets/tabs
import ./state/asking
import ./state/keys
import ./state/room
import ./views/kit { Kit }
import ./views/lens { Lens }
import ./views/masthead { Masthead }
import ./views/overview { Overview }
import ./views/questions { Questions }
import ./views/replay { Replay }
import ./views/rock { Rock }

task begin { asking.open(0) }

view Page() {
  <main class="dig dark" on.keydown={keys.press(event)}>
    <Masthead/>
    <tabs.Panel id="rooms" class="room">
      match room.current {
        :rock => <Study/>
        :replay => <Replay/>
      }
    </tabs.Panel>
  </main>
}

view Study() {
  <Rock/>
  <Overview/>
  <div class="desk"><Kit/><Lens/><Questions/></div>
}
