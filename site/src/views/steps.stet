// The pipeline's steps, which can be taken in any order.
import icons { Icon }
import widgets/tabs
import ./counts_step { CountsStep }
import ./threshold_step { ThresholdStep }

table Step  | label: Str {
  counts    | "Counts"
  threshold | "Threshold"
}

pub view Steps() {
  var step = Step.counts

  <section class="steps" aria-label="Steps">
    <tabs.Tabs
      id="steps"
      aria-label="Steps"
      items={Step.all}
      selected={@step}
      on.select={@step = value}
    >
      view label(item) { {item.label} }
    </tabs.Tabs>
    <tabs.Panel id="steps" class="step">
      match @step {
        :counts => <CountsStep/>
        :threshold => <ThresholdStep/>
      }
      if Step.all.get(Int(@step) + 1) is some(next) {
        <button class="primary next" on.click={@step = next}>
          "Next: {next.label}"<Icon name={icons.arrow_right}/>
        </button>
      }
    </tabs.Panel>
  </section>
}
