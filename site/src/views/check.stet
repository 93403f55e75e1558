// How her timing stands up to the rock.
import ../rules/overlap { Overlap }
import ../rules/wording
import ../state/checking
import ../state/field

pub view Check() {
  <section class="check" aria-label="What the rock says" tabindex="-1">
    <p id="fit" role="status">
      <strong>{wording.tally(checking.overlaps.size, checking.clashes.size)}</strong>
      if checking.verdict == :fits {
        <span class="success">" Your timing fits the rock, as many would."</span>
      } else if checking.verdict == :none_fits {
        <span class="danger">" No timing fits."</span>
        " Check your {wording.colors(checking.suspects, "and")} tags, and any dotted steps between them."
      }
    </p>
    if not checking.untied.is_empty() {
      <p id="untied" class="muted">
        "No overlap ties {wording.colors(checking.untied, "or")} to another color."
      </p>
    }
    <ol class="clashes" aria-label="Clashes">
      for clash in checking.clashes key clash.prints() { <Clash clash={clash}/> }
    </ol>
  </section>
}

view Clash(clash: Overlap) {
  is_marked = checking.marked == clash

  <li>
    <button class="small" aria-pressed={is_marked} on.click={checking.choose(clash)}>
      {wording.clash(field.prints, clash)}
    </button>
    if is_marked {
      <button class="link small" on.click={checking.show_on_rock(clash)}>
        "See it on the rock"
      </button>
    }
  </li>
}
