// The field guide, which is the page's help.
import widgets/dialog
import widgets/shortcuts
import ../rules/animal { Species }
import ../rules/outline
import ../state/keys

table field_mark(species: Species) -> Str {
  :sicklejaw  => "A hunter, with three clawed toes."
  :spadebill  => "Three blunt, spreading toes."
  :reedrunner => "Two long, slender toes."
  :mudthumper => "Four short toes on a huge pad."
}

pub view Guide(on.close) {
  <dialog.Dialog class="guide" aria-label="Field guide" on.close={on.close()}>
    <header class="row">
      <h2>"Field guide"</h2>
      <button class="end" on.click={on.close()}>"Close"</button>
    </header>
    <ul class="species">
      for species in Species.all {
        <li><Footprint species={species}/><strong>{species.title}</strong>{field_mark(species)}</li>
      }
    </ul>
    <ul class="lore">
      <li>
        <strong>"Shape and size tell who. "</strong>
        "One foot’s prints vary by a few percent. Two animals of a kind differ by much more."
      </li>
      <li>
        <strong>"Left and right alternate, "</strong>
        "even where prints are missing. The small side toe points inward, so those above are right feet."
      </li>
      <li>
        <strong>"Long strides mean speed. "</strong>
        "A stride of more than 8 foot lengths is a run."
      </li>
      <li><strong>"The print on top came later. "</strong>"The hand lens shows which that is."</li>
      <li>
        <strong>"Overlaps test your timing. "</strong>
        "In the replay, set Timing to Mine, and slide each ghost’s start. "
        "Where clear prints of two colors overlap, the ghost underneath has to step there first, or they clash. "
        "Choose a clash to see it. Many timings fit, and if none does, check your tags. "
        "Dotted steps are guesses, and can cause a clash too."
      </li>
      <li>
        <strong>"Learn from your mistakes. "</strong>
        "Once you’ve seen the true scene, Show me in the report marks a color’s mistakes on the rock. "
        "A print that you missed glows, and a stray has a cross. "
        "A glowing outline is one that lies under another, so click the part that shows."
      </li>
      <li>
        <strong>"Buried hollows don’t count. "</strong>
        "A hollow is buried if later prints leave no patch of it 4 cm across to point at. "
        "The report leaves it out of both of its animal’s numbers, tagged or not, so it’s never missed and never glows. "
        "In another animal’s color it’s still a stray. To change its tag, ring it with N or P, and press Enter."
      </li>
    </ul>
    <details>
      <summary>"Keys"</summary>
      <p>"On the rock, the arrows move, + and − zoom, and Enter clicks the ringed print."</p>
      <shortcuts.Sheet commands={keys.commands}/>
    </details>
  </dialog.Dialog>
}

view Footprint(species: Species) {
  corners = outline.right_foot(species).map(at => "{at.y.to_fixed(3)},{(-at.x).to_fixed(3)}")

  <svg viewBox="-0.6 -0.6 1.2 1.2" aria-hidden="true"><polygon points={corners.join(" ")}/></svg>
}
