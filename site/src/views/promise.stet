import icons { Icon }
import ../rules/promise { caveat, promises }

pub view Promise(threshold: Int) {
  <section class="promise" aria-label="What this table promises">
    <ul>
      for rule in promises(threshold) { <li><Icon name={icons.check}/>{rule}</li> }
    </ul>
    <p>{caveat}</p>
  </section>
}
