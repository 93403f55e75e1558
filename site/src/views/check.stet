// How her timing stands up to the rock.
import ../rules/wording
import ../state/checking
import ../state/field

pub view Check() {
  <section class="check" aria-label="What the rock says" tabindex="-1">
    <p id="fit" role="status">
      <strong>{wording.tally(checking.overlaps.size, checking.clashes.size)}</strong>
      if checking.verdict == :fits {
        <span class="success">" Your timing fits the rock, as many would."</span>
      } else if checking.verdict == :none_fits {
        <span class="danger">" No timing fits."</span>
        " Check your {wording.colors(checking.suspects, "and")} tags, and any dotted steps between them."
      }
    </p>
    if not checking.untied.is_empty() {
      <p id="untied" class="muted">
        "No overlap ties {wording.colors(checking.untied, "or")} to another color."
      </p>
    }
    <ol class="clashes" aria-label="Clashes">
      for clash in checking.clashes key (clash.upper.print, clash.lower.print) {
        <li>{wording.clash(field.prints, clash)}</li>
      }
    </ol>
  </section>
}
