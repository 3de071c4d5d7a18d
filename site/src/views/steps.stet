// The pipeline's steps, which can be taken in any order.
import icons { Icon }
import widgets/tabs
import ../rules/recipe { Side }
import ../work
import ./bands_step { BandsStep }
import ./counts_step { CountsStep }
import ./export_step { ExportStep }
import ./groups_step { GroupsStep }
import ./labels_step { LabelsStep }
import ./result { show }
import ./threshold_step { ThresholdStep }

table Step  | label: Str {
  counts    | "Counts"
  labels    | "Labels"
  bands     | "Bands"
  groups    | "Groups"
  threshold | "Threshold"
  files     | "Export"
}

pub view Steps() {
  var step = Step.counts
  var side = Side.rows

  fn go_to(next: Step) {
    @step = next
    show(if next == :files { :published } else { :review })
  }

  <section class="steps" aria-label="Steps">
    <tabs.Tabs
      id="steps"
      aria-label="Steps"
      items={Step.all}
      selected={@step}
      on.select={go_to(value)}
    >
      view label(item) {
        {item.label}
        if item == :labels and not work.strays.is_empty() {
          <span class="badge warning" title="Labels to check">{work.strays.size}</span>
        }
      }
    </tabs.Tabs>
    <tabs.Panel id="steps" class="step">
      match @step {
        :counts => <CountsStep/>
        :labels => <LabelsStep side={edit @side}/>
        :bands => <BandsStep side={edit @side}/>
        :groups => <GroupsStep side={edit @side}/>
        :threshold => <ThresholdStep/>
        :files => <ExportStep/>
      }
      if Step.all.get(Int(@step) + 1) is some(next) {
        <button class="primary next" on.click={go_to(next)}>
          "Next: {next.label}"<Icon name={icons.arrow_right}/>
        </button>
      }
    </tabs.Panel>
  </section>
}
