// The coordinator's button that turns an owner's yes into confirmed hosts.
import calls
import locale
import widgets/dialog
import ../../src/answers { Standing }

pub view ConfirmButton(owner_name: Str, standing: Standing, ...button) {
  live decision = calls.deciding_on(standing)
  live names = standing.sites.filter(site => site.stage is :agreed).map(site => site.name)

  <button
    aria-label="Confirm {owner_name}"
    on.click={
      question = "Confirm the agreement with {owner_name}?"
      detail = "Shelters will then count as connected through {locale.list(@names)}."
      if await dialog.confirm(question, detail: detail, accept: "Confirm it") {
        await Server.answers.confirm(@decision.seen)
      }
    }
    ...
  >
    "Confirm"
  </button>
}
