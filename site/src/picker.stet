// A field for choosing a place or an owner by typing part of its name. The form gets its id.
import text_search
import widgets/combobox { Option, SearchableSelect }
import ../../src/named { Named }

const most_options = 100

// `choices` is none while they're loading.
pub view Picker(
  label: Str,
  name: HtmlName,
  noun: Str,
  choices: List<Named>?,
  initial: Named? = none,
) {
  var typed = ""
  live options = choices.map(all => options_for(all, @typed))

  <div class="picker">
    <label for="pick-{name}">{label}</label>
    <SearchableSelect
      id="pick-{name}"
      name={name}
      options={@options}
      initial={initial.map(it => option_of(it))}
      not_an_option="Choose {noun} that's in the book."
      placeholder="Start typing the name of {noun}"
      on.search={@typed = value}
      required
    />
  </div>
}

pub fn options_for(choices: [Named], typed: Str) -> List<Option> {
  var matches = choices.filter(it => text_search.contains(it.name, typed))

  // A name that's typed in full goes first, since typing more wouldn't bring it into the list.
  matches.sort_by(it => not text_search.equals_no_case(it.name.trim(), typed.trim()))
  matches.truncate(most_options)
  matches.map(it => option_of(it))
}

pub fn option_of(choice: Named) -> Option { Option { value: choice.id, label: choice.name } }
