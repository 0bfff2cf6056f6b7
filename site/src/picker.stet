// A field for choosing a place or an owner by typing part of its name. The form gets its id.
import text_search
import widgets/combobox { Option, SearchableSelect }
import ../../share/spacing
import ../../src/named { Named }

const most_options = 100

// `choices` is none while they're loading.
pub view Picker(
  label: Str,
  name: HtmlName,
  noun: Str,
  choices: List<Named>?,
  initial: Named? = none,
) {
  var typed = ""
  live options = choices.map(all => options_for(all, @typed))

  <div class="picker">
    <label for="pick-{name}">{label}</label>
    <SearchableSelect
      id="pick-{name}"
      name={name}
      options={@options}
      initial={initial.map(it => option_of(it))}
      not_an_option="Choose {noun} that's in the book."
      placeholder="Start typing the name of {noun}"
      on.search={@typed = value}
      required
    />
  </div>
}

pub fn options_for(choices: [Named], typed: Str) -> List<Option> {
  wanted = spacing.tidy(typed)
  var matches =
    choices.map(it => option_of(it)).filter(it => text_search.contains(it.label, wanted))

  // A name that's typed in full goes first, since typing more wouldn't bring it into the list.
  matches.sort_by(it => not text_search.equals_no_case(it.label, wanted))
  matches.truncate(most_options)

  // The field takes that name with no pick only if the label is what was typed, once that's
  // trimmed.
  for edit option in matches {
    if typed.trim() != wanted and text_search.equals_no_case(option.label, wanted) {
      option.label = typed.trim()
    }
  }

  matches
}

pub fn option_of(choice: Named) -> Option {
  Option { value: choice.id, label: spacing.tidy(choice.name) }
}
