// Names each label that a choice relies on and the counts don't have.
import ../work

pub view MissingLabels() {
  if work.missing_labels.is_empty() { return }

  <section class="missing alert warning" aria-label="Missing labels">
    <ul tabindex="-1">
      for missing in work.missing_labels key (missing.side, missing.label) row_height 48 {
        <li>
          <p>{missing.notice()}</p>
          <button
            class="small"
            aria-label="Forget {missing.label}"
            on.click={work.forget([missing])}
          >
            "Forget"
          </button>
        </li>
      }
    </ul>
    <p>
      "If these counts spell a missing label another way, map that spelling to it under Labels. Until then, it isn't merged or grouped, and its cells aren't hidden by hand or kept visible."
    </p>
    if work.missing_labels.size > 1 {
      <button class="small" on.click={work.forget(work.missing_labels)}>
        "Forget all {work.missing_labels.size}"
      </button>
    }
  </section>
}
