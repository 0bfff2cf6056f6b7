// The dialog that records a radio test between two places, and the button that removes one.
import calls
import icons { Icon }
import locale
import widgets/dialog
import ../../src/links { Link }
import ../../src/named { Named }
import ../../src/directory
import ./forms { Field, FormButtons, FormDialog }
import ./picker { Picker }

// `from` fills in the first place.
pub view TestDialog(from: Named? = none, on.close) {
  live places = Server.directory.names()
  live today = Server.links.today()

  <FormDialog title="New test" on.close={on.close()}>
    // allow(unchecked-edit): the defaults are the open place and today, and not a saved test.
    <form
      on.submit={
        await Server.links.record(form)
        await on.close()
      }
    >
      <Picker label="From" name="from" noun="a place" choices={@places} initial={from}/>
      <Picker label="To" name="to" noun="a place" choices={@places}/>
      <fieldset name="worked" class="choices">
        <legend class="sr-only">"Result"</legend>
        <label><input type="radio" name="worked" value="true" checked/>"It worked"</label>
        <label><input type="radio" name="worked" value="false"/>"It failed"</label>
      </fieldset>
      if @today is some(today) {
        <Field label="Tested on" name="tested_on" type="date" value={today} max={today} required/>
      } else {
        <p class="muted">"Loading…"</p>
      }
      <Field
        label="Note"
        name="note"
        placeholder="Band, antenna, signal report"
        autocomplete="off"
      />
      <FormButtons submit="Save the test" on.cancel={on.close()}/>
    </form>
  </FormDialog>
}

pub view RemoveTestButton(link: Link) {
  live decision = calls.deciding_on(link)
  live pair = "{link.from.name} and {link.to.name}"

  <button
    class="ghost icon small"
    aria-label="Remove the test between {@pair}"
    on.click={
      question = "Remove the test between {@pair}?"
      advice = "Do this if it was entered by mistake. If the link has stopped working, record a failed test."
      detail = "{advice} After this removal, {what_would_stand(link)}."
      if await dialog.confirm(question, detail: detail, accept: "Remove it", is_destructive: true) {
        await Server.links.remove(@decision.seen)
      }
    }
  >
    <Icon name={icons.trash}/>
  </button>
}

fn what_would_stand(link: Link) -> Text {
  earlier = link.earlier else return "no test would remain for this pair"
  outcome = if earlier.worked { "worked" } else { "failed" }
  "{earlier.recorder}'s test of {locale.date(earlier.tested_on)}, which {outcome}, would stand"
}
