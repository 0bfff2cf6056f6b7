// A field for choosing a place or an owner by typing part of its name. The form gets its id.
import text_search
import widgets/combobox { Option, SearchableSelect }
import ../../share/spacing
import ../../src/named { Named }
import ./shown_name { ShownName }

const most_options = 100

// `choices` is none while they're loading.
pub view Picker(
  label: Str,
  name: HtmlName,
  noun: Str,
  choices: List<Named>?,
  initial: Named? = none,
) {
  var typed = ""
  live options = choices.map(all => options_for(all, @typed))

  <div class="picker">
    <label for="pick-{name}">{label}</label>
    <SearchableSelect
      id="pick-{name}"
      name={name}
      options={@options}
      initial={initial.map(it => option_of(it))}
      not_an_option="Choose {noun} that's in the book."
      placeholder="Start typing the name of {noun}"
      on.search={@typed = value}
      required
    />
  </div>
}

// A name that's typed in full goes first, since typing more wouldn't bring it into the list.
pub fn options_for(choices: [Named], typed: Str) -> List<Option> {
  wanted = spacing.tidy(typed)
  matches = choices.map(it => option_of(it)).filter(it => text_search.contains(it.label, wanted))
  in_full = matches.filter(it => text_search.equals_no_case(it.label, wanted))
  in_part = matches.filter(it => not text_search.equals_no_case(it.label, wanted))
  var options = in_full.map(it => spaced_as_typed(it, typed)) + in_part
  options.truncate(most_options)
  options
}

// Someone who types a name in full needn't pick it, because the field looks for their text among
// the labels. But the field only ignores plain spaces at the ends. So if they typed any other stray
// space, as in "Bank  Roof", their text has to be the label.
fn spaced_as_typed(option: Option, typed: Str) -> Option {
  text = typed.trim()
  if text == spacing.tidy(text) { option } else { Option { ..option, label: text } }
}

pub fn option_of(choice: Named) -> Option {
  Option { value: choice.id, label: ShownName(choice.name).text }
}
