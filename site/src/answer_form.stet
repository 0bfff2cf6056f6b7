// The dialog that logs what an owner has said.
import calls
import locale
import ../../share/stages { Answer }
import ../../src/answers { Site, Standing }
import ./forms { FormButtons, FormDialog, NotesField }
import ./parts { StageBadge }

// This shows each site's stage, so only a change that comes while it's open stops the save.
pub view AnswerDialog(owner_name: Str, standing: Standing, on.close) {
  live decision = calls.deciding_on(standing)
  live sites = standing.sites
  var answer: Answer? = none

  // This is filled as the form opens, so nobody else's change can tick a box or untick one.
  var ticks = Map.of(standing.sites, site => (site.id, is_usually_meant(site, standing.sites)))
  live chosen = @sites.filter(site => @ticks.get(site.id) == true)
  live is_withdrawal = @chosen.any(site => site.stage.is_promised())
  live hosts = @chosen.filter(site => site.stage is :confirmed).map(site => site.name)

  <FormDialog title="What did {owner_name} say?" on.close={on.close()}>
    <form
      on.submit={
        await Server.answers.record(@decision.seen, form)
        await on.close()
      }
    >
      <fieldset name="answer" class="choices">
        <legend class="sr-only">"Answer"</legend>
        for choice in Answer.all key choice {
          <label>
            <input
              type="radio"
              name="answer"
              value={choice.name}
              required
              on.change={@answer = choice}
            />
            {label_of(choice, @is_withdrawal)}
          </label>
        }
      </fieldset>
      <fieldset name="site_ids">
        <legend>"For"</legend>
        for site in @sites {
          <label>
            <input
              type="checkbox"
              name="site_ids"
              aria-label={site.name}
              value={site.id}
              checked={@ticks.get(site.id) == true}
              on.change={@ticks[site.id] = checked}
            />
            <span>"{site.name} " <StageBadge stage={site.stage}/></span>
          </label>
        }
      </fieldset>
      if @answer is some(:no | :considering) and not @hosts.is_empty() {
        <div class="alert danger" role="status">
          "Every path through {locale.list(@hosts)} goes as soon as you save this."
        </div>
      }
      <NotesField label="Note, for their volunteer and the coordinators" name="note"/>
      <FormButtons submit="Save the answer" on.cancel={on.close()}/>
    </form>
  </FormDialog>
}

// An answer isn't usually about a site that has been refused, unless they all have.
fn is_usually_meant(site: Site, sites: [Site]) -> Bool {
  not site.stage.is_refused() or sites.all(other => other.stage.is_refused())
}

table label_of(answer: Answer, is_withdrawal: Bool) -> Str {
  :considering | _     => "Thinking it over"
  :yes         | _     => "Yes"
  :no          | false => "No"
  :no          | true  => "No, withdraws"
}
