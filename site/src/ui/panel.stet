// The manager's side panel.
import icons { Icon }
import ../departments
import ../patterns { Pattern }
import ../planning
import ../plans
import ../rules/office { Kind, clerk_count, kind_count }
import ../state
import ../words
import ../world { link_budget }
import ./chart { Chart }
import ./kept_plans { KeptPlans }
import ./orders { Orders }
import ./results { CompareButton, Results }

pub view Panel() {
  <aside>
    <header>
      <h1>"Who Can Get the Door"</h1>
      <p>"A few second skills let spare time pass along a whole chain of desks."</p>
    </header>
    <ul class="key">
      <li>
        <Icon name={icons.spline}/><span><b>"Drag a queue to a desk"</b>" to train it."</span>
      </li>
      <li>
        <Icon name={icons.sun}/><span><b>"Drag a sun or the moon"</b>" to move demand."</span>
      </li>
      <li>
        <Icon name={icons.circle_dashed}/>
        <span>
          "A "<b>"halo"</b>" has too few clerks. Link it to a desk whose lamps are white."
        </span>
      </li>
    </ul>
    <Links/>
    <ServeFirst/>
    <section>
      <h2>"Plans "<span class="kept">"{planning.kept.size} of {plans.room}"</span></h2>
      <KeptPlans/>
      <CompareButton/>
    </section>
    if planning.compared is some(compared) { <Results compared={compared}/> }
    <section><h2>"Left waiting after each round"</h2><Chart/></section>
    <Counts/>
    <label class="crowds">
      "Crowds"
      <input
        type="range"
        min="2"
        max="5"
        step="0.1"
        value={F64(state.world.street.trickle)}
        on.input={state.set_trickle(F32(value))}
      />
    </label>
    <Orders/>
  </aside>
}

view Links() {
  live links = state.world.hall.office.links

  <section>
    <h2>"Second skills "<span class="spent">"{@links.size} of {link_budget}"</span></h2>
    <div class="budget">
      for link in @links key (link.kind, link.desk) {
        <button
          class="plain token"
          aria-label="Cut {words.for_link(link)}"
          data-tip="Cut {words.for_link(link)}"
          on.click={state.give(:cut(link))}
        >
          <span style.background-color={departments.of(link.kind).css}></span>
          <span style.background-color={departments.of(link.desk).css}></span>
        </button>
      }
      for _ in @links.size..link_budget { <span class="token unspent"></span> }
    </div>
    <div class="patterns">
      for pattern in Pattern.all {
        <button class="small" data-tip={pattern.description} on.click={state.give(:adopt(pattern))}>
          {pattern.title}
        </button>
      }
    </div>
    <label>
      <input
        type="checkbox"
        role="switch"
        checked={state.deputy is not none}
        on.change={state.set_deputy(checked)}
      />
      "Let the deputy draw links"
    </label>
  </section>
}

view ServeFirst() {
  <section>
    <label class="serve-first">
      <Icon name={icons.star}/>
      "Serve first"
      <select value={state.world.hall.favored} on.change={state.give(:favor(value))}>
        <option value="">"Nobody"</option>
        for kind in 0..kind_count { <option value={kind}>{departments.title(kind)}</option> }
      </select>
    </label>
  </section>
}

view Counts() {
  live ledger = state.world.hall.ledger()
  live round = state.world.round

  <section>
    <h2>
      "Round {state.world.hall.rounds.with_commas()} "
      <span class="busy">"{@round.calls.size} of {clerk_count} clerks busy"</span>
    </h2>
    <p class="story" class.long={@round.favored is not none}>{words.for_round(@round)}</p>
    <dl class="ledger">
      <Count name="arrived" count={@ledger.arrived}/>
      <Count name="served" count={@ledger.served}/>
      <Count name="waiting" count={@ledger.waiting}/>
      <Count name="turned away" count={@ledger.turned_away}/>
    </dl>
  </section>
}

view Count(name: Str, count: Int) {
  <div><dt>{name}</dt><dd>{count.with_commas()}</dd></div>
}

pub view PaceButtons() {
  <div class="segmented pace" role="group" aria-label="Pace">
    for pace in state.Pace.all {
      <button
        class="small icon"
        aria-label={pace.title}
        data-tip={pace.title}
        aria-pressed={pace == state.pace}
        on.click={state.set_pace(pace)}
      >
        <Icon name={pace.icon}/>
      </button>
    }
  </div>
}
