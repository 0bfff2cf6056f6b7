// The field that adds owners to the diagram's preview, and takes them out.
import widgets/combobox { MultiSelect }
import ../../src/named { Named }
import ./picker { option_of, options_for }

// `everyone` is by name. `on.change` is given the ids of the new plan's owners.
pub view PlanPicker(everyone: [Named], open_ids: Set<Text>, plan: [Text], on.change: List<Text>) {
  var typed = ""
  live others = everyone.filter(it => open_ids.has(it.id) and not plan.has(it.id))

  <div id="plan" class="picker">
    <label for="pick-plan">"Try a yes from"</label>
    <MultiSelect
      id="pick-plan"
      chosen={everyone.filter(it => plan.has(it.id)).map(it => option_of(it))}
      options={options_for(@others, @typed)}
      no_options="No other open owner matches."
      placeholder="Add an owner"
      on.search={@typed = value}
      on.change={on.change(value.map(it => it.value))}
    >
      view chip(owner) {
        <span class="planned">
          {owner.label}
          if not open_ids.has(owner.value) { <span class="muted">" (no open site)"</span> }
        </span>
      }
    </MultiSelect>
  </div>
}
