// The bar along the top.
import icons { Icon }
import widgets/tabs
import ../rules/dig { DigNumber }
import ../state/field
import ../state/room { Room }
import ./guide { Guide }

pub view Masthead() {
  var shows_guide = false

  <header class="masthead">
    <h1>"Tracks in the Riverbed"</h1>
    <tabs.Tabs
      id="rooms"
      aria-label="Views"
      items={Room.all}
      selected={room.current}
      on.select={room.enter(value)}
    >
      view label(item) { {item.title} }
    </tabs.Tabs>
    <nav class="shelves" aria-label="Shelves">
      <ShelfButton number={field.number - 1} label="Previous shelf">
        <Icon name={icons.chevron_left}/>
      </ShelfButton>
      <span id="shelf">"Shelf {field.number}"</span>
      <ShelfButton number={field.number + 1} label="Next shelf">
        <Icon name={icons.chevron_right}/>
      </ShelfButton>
    </nav>
    <button class="ghost" aria-label="Field guide" on.click={@shows_guide = true}>
      <Icon name={icons.book_open}/><span class="wide-only">"Field guide"</span>
    </button>
  </header>
  if @shows_guide { <Guide on.close={@shows_guide = false}/> }
}

view ShelfButton(number: Int, label: Str, children: view()) {
  <button
    class="ghost icon"
    aria-label={label}
    disabled={DigNumber.of(number) is none}
    on.click={if DigNumber.of(number) is some(next) { field.go_to(next) }}
  >
    children()
  </button>
}
