// The manager's plans, and the latest comparison of them. This only reads the hall.
import storage
import widgets/toasts
import ./comparison { Comparison, Row }
import ./plans { Changes, Links, Plan, Plans, Refusal }
import ./state

live saved = storage.slot("plans", Plans(), shows_notice: false)

pub live kept = @saved.value.kept
pub live are_unreadable = @saved.is_unreadable
pub live are_unsaved = @saved.has_failed

pub var compared: Comparison? = none

// Where the chosen row is in the table.
pub var choice: Size? = none
pub live chosen: Row? = row_at(@choice, @compared)

// The marks follow the hall's links as they change, though the table doesn't.
pub live previewed: Plan? = if @chosen?.subject is some(:kept(plan)) { plan } else { none }
pub live changes = @previewed?.changes_to(state.world.hall.office.links) else Changes {}

fn row_at(at: Size?, compared: Comparison?) -> Row? { (try compared).rows[try at] }

// Returns false if it's refused.
pub fn keep(name: Str) -> Bool {
  links: Links = copy state.world.hall.office.links
  @saved.change(it => it.keep(name, links)) catch refusal {
    toasts.show(explain(refusal), kind: :warning)
    return false
  }

  true
}

pub fn forget(name: Str) { @saved.change(it => it.forget(name)) }

fn explain(refusal: Refusal) -> Text {
  match refusal {
    :no_room => "There's room for {plans.room} plans. Forget one first."
    :bad_name => "A plan needs a name of 1 to {plans.longest_name} characters."
    :name_in_use(name) => "There's already a plan called {name}."
    :links_kept(name) => "{name} already has these links."
  }
}

pub fn compare() {
  @choice = none
  @compared = Comparison(state.world.stretch, state.world.hall.office, @kept)
}

pub fn close() { (@choice, @compared) = (none, none) }

// Choosing the chosen row again clears the choice.
pub fn choose(at: Size) {
  @choice = if @choice == at { none } else { at }
}

pub fn clear_choice() { @choice = none }
