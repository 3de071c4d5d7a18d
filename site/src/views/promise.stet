import icons { Icon }
import ../rules/promise { caveat, promises }

pub view Promise(threshold: Int, has_subtotals: Bool) {
  <section class="promise" aria-label="What this table promises">
    <ul>
      for rule in promises(threshold, has_subtotals) { <li><Icon name={icons.check}/>{rule}</li> }
    </ul>
    <p>{caveat}</p>
  </section>
}
