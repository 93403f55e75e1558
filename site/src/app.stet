import widgets/tabs
import ./state/asking
import ./state/room { Room }
import ./views/kit { Kit }
import ./views/lens { Lens }
import ./views/overview { Overview }
import ./views/questions { Questions }
import ./views/replay { Replay }
import ./views/rock { Rock }

task begin { asking.open(0) }

view Page() {
  <main class="dig dark">
    <header class="masthead">
      <h1>"Tracks in the Riverbed"</h1>
      <tabs.Tabs
        id="rooms"
        aria-label="Views"
        items={Room.all}
        selected={room.current}
        on.select={room.enter(value)}
      >
        view label(item) { {item.title} }
      </tabs.Tabs>
    </header>
    <tabs.Panel id="rooms" class="room">
      match room.current {
        :rock => <Study/>
        :replay => <Replay/>
      }
    </tabs.Panel>
  </main>
}

view Study() {
  <Rock/>
  <Overview/>
  <div class="desk"><Kit/><Lens/><Questions/></div>
}
