// The bar along the top.
import icons { Icon }
import widgets/tabs
import ../rules/dig { DigNumber }
import ../state/field
import ../state/room { Room }

pub view Masthead() {
  <header class="masthead">
    <h1>"Tracks in the Riverbed"</h1>
    <tabs.Tabs
      id="rooms"
      aria-label="Views"
      items={Room.all}
      selected={room.current}
      on.select={room.enter(value)}
    >
      view label(item) { {item.title} }
    </tabs.Tabs>
    <nav class="shelves" aria-label="Shelves">
      <ShelfButton number={field.number - 1} label="Previous shelf">
        <Icon name={icons.chevron_left}/>
      </ShelfButton>
      <span id="shelf">"Shelf {field.number}"</span>
      <ShelfButton number={field.number + 1} label="Next shelf">
        <Icon name={icons.chevron_right}/>
      </ShelfButton>
    </nav>
  </header>
}

view ShelfButton(number: Int, label: Str, children: view()) {
  <button
    class="ghost icon"
    aria-label={label}
    disabled={DigNumber.of(number) is none}
    on.click={if DigNumber.of(number) is some(next) { field.go_to(next) }}
  >
    children()
  </button>
}
