// How her timing stands up to the rock.
import ../rules/wording
import ../state/checking
import ../state/field

pub view Check() {
  <section class="check" aria-label="What the rock says" tabindex="-1">
    <p id="fit" role="status">
      <strong>{wording.tally(checking.overlaps.size, checking.clashes.size)}</strong>
      if not checking.overlaps.is_empty() and checking.clashes.is_empty() {
        <span class="success">" Your timing fits the rock, as many would."</span>
      }
    </p>
    if not checking.untied.is_empty() {
      <p id="untied" class="muted">
        "No overlap ties {wording.colors(checking.untied, "or")} to another color."
      </p>
    }
    <ol class="clashes" aria-label="Clashes">
      for clash in checking.clashes key (clash.upper.print, clash.lower.print) {
        <li>{wording.clash(field.prints, clash)}</li>
      }
    </ol>
  </section>
}
