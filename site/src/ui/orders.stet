// Everything that a pointer can do or find out in the hall, for those who use a keyboard.
import ../departments { Department }
import ../rules/office { Kind, Link }
import ../state
import ../words

fn kind_of(department: Department) -> Kind { Int(department) }

pub view Orders() {
  var queue = Department.pets
  var desk = Department.taxes
  live link = Link { kind: kind_of(@queue), desk: kind_of(@desk) }

  <details>
    <summary>"Manage by keyboard"</summary>
    <div class="orders">
      <Choice label="Queue" chosen={edit @queue}/>
      <Choice label="Desk" chosen={edit @desk}/>
      <p class="worth">{words.for_prospect(@link, state.world)}</p>
      <button class="small" on.click={state.give(:train(@link))}>"Link them"</button>
      <button
        class="small"
        aria-pressed={not state.world.hall.office.is_open[kind_of(@desk)]}
        on.click={state.give(:toggle_lunch(kind_of(@desk)))}
      >
        "Desk at lunch"
      </button>
      <div class="surges" role="group" aria-label="Move to the queue's door">
        "Move to queue:"
        for index, name in ["Sun 1", "Sun 2", "Moon"] key index {
          <button class="small" on.click={state.move_surge(index, kind_of(@queue))}>{name}</button>
        }
      </div>
    </div>
  </details>
}

view Choice(label: Str, edit chosen: Department) {
  <label>
    {label}
    <select value={edit @chosen}>
      for department in Department.all {
        <option value={department.name}>{department.title}</option>
      }
    </select>
  </label>
}
