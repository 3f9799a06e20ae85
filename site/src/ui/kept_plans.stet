// The panel's list of plans, and the form that keeps another.
import widgets/toasts
import ../planning
import ../state

const unreadable = "The saved plans couldn't be read, so the page opened without them."

pub view KeptPlans() {
  var name = ""

  // On a phone, the panel starts out of sight.
  task warn_at_the_door {
    if planning.are_unreadable { toasts.show(unreadable, kind: :warning, duration: 10s) }
  }

  <div class="plans" tabindex="-1">
    for plan in planning.kept key plan.name {
      <div class="plan">
        <span>
          <b>"{plan.name} "</b><small>{plan.links.size.with_noun("link", "links")}</small>
        </span>
        <button class="small" aria-label="Use {plan.name}" on.click={state.give(:use(plan))}>
          "Use"
        </button>
        <button class="small" aria-label="Forget {plan.name}" on.click={planning.forget(plan.name)}>
          "Forget"
        </button>
      </div>
    }
    <form on.submit={if planning.keep(@name) { @name = "" }}>
      <input
        aria-label="Plan's name"
        placeholder="Name these links"
        autocomplete="off"
        value={edit @name}
      />
      <button class="small">"Keep"</button>
    </form>
    if planning.are_unsaved {
      <p class="alert warning" role="alert">
        "The plans couldn't be saved, so a reload will undo this change."
      </p>
    } else if planning.are_unreadable {
      <p class="alert warning">{unreadable}</p>
    }
  </div>
}
