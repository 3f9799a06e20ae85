// The comparison's table, and under it the chosen row's figures for each queue.
import fields
import extra/data_table
import ../comparison { Comparison, Row }
import ../departments
import ../planning
import ../rules/figures { Figures }
import ../rules/office { Link }
import ../words

// A row of either table, as it's shown. `at` tells them apart, since a plan can have any name.
data ShownRow {
  at: Size,
  title: Text,
  served: Text,
  turned_away: Text,
  waiting: Text,
  average: Text,
  longest: Text,
}

ShownRow is fields.Fields

fn ShownRow.new(at: Size, title: Str, figures: Figures) -> ShownRow {
  [served, turned_away, waiting, average, longest] = words.for_figures(figures)
  ShownRow { at, title, served, turned_away, waiting, average, longest }
}

pub view CompareButton() {
  fn compare() {
    planning.compare()
    Window.focus("results")
    Window.scroll_to("results")
  }

  <button id="compare" class="small" on.click={compare()}>"Compare"</button>
}

pub view Results(compared: Comparison) {
  live rows = List.filled_by(
    compared.rows.size,
    at => ShownRow(at, words.for_subject(compared.rows[at].subject), compared.rows[at].total),
  )

  fn choose(at: Size) {
    planning.choose(at)
    if planning.choice is not none { Window.scroll_into_view("by-queue") }
  }

  fn close() {
    planning.close()
    Window.focus("compare")
  }

  // Escape has two jobs. While a row is chosen, this task takes the key from the whole page, even
  // from a tooltip, and no handler hears it. Otherwise the section's handler closes the table.
  task clear_on_escape {
    run while planning.choice is not none

    await Window.wait_for_key("Escape")
    planning.clear_choice()
  }

  <section id="results" aria-label="Comparison" tabindex="-1" on.keydown.escape={close()}>
    <header>
      <h2>"On the same callers"</h2>
      <button class="small" aria-label="Close the comparison" on.click={close()}>"Close"</button>
    </header>
    <p class="stretch">{words.for_stretch(compared)}</p>
    <FiguresTable class="totals" label="Each set of links" first_column="Links" rows={@rows}>
      view heading(shown) {
        <button
          class="plain row-link"
          class.kept={compared.rows[shown.at].subject is :kept(_)}
          aria-pressed={planning.choice == shown.at}
          on.click={choose(shown.at)}
        >
          {shown.title}
        </button>
        if compared.is_best(compared.rows[shown.at]) { " "<span class="best">"Best"</span> }
      }
    </FiguresTable>
    if planning.chosen is some(row) {
      <Queues row={row}/>
    } else {
      <p>"Choose a row to see each queue, and a plan's to preview it."</p>
    }
  </section>
}

view Queues(row: Row) {
  live title = "{words.for_subject(row.subject)}, by queue"
  live rows = List.filled_by(
    row.queues.size,
    kind => ShownRow(kind, departments.title(kind), row.queues[kind]),
  )

  <header id="by-queue">
    <h3>{@title}</h3>
    <button class="small" aria-label="Clear the choice" on.click={planning.clear_choice()}>
      "Clear"
    </button>
  </header>
  <FiguresTable class="queues" label={@title} first_column="Queue" rows={@rows}>
    view heading(shown) {
      <span style.color={departments.of(shown.at).css}>{shown.title}</span>
    }
  </FiguresTable>
  if planning.previewed is not none {
    <LinkList title="New" links={planning.changes.new}/>
    <LinkList title="To be cut" links={planning.changes.cut}/>
  }
}

// It says in words what the floor shows.
view LinkList(title: Str, links: [Link]) {
  <p class="changes">
    "{title}:"
    if links.is_empty() { " none" }
    for link in links key (link.kind, link.desk) {
      " "<span>"{departments.title(link.kind)} → {departments.title(link.desk)}"</span>
    }
  </p>
}

fn figure_column(field: Str, label: Str) -> data_table.Column {
  data_table.column(field, label, sortable: false, numeric: true)
}

view FiguresTable(
  label: Str,
  first_column: Str,
  rows: List<ShownRow>,
  heading: view(ShownRow),
  ...div,
) {
  live columns = [
    data_table.column("title", first_column, sortable: false),
    figure_column("served", "Served"),
    figure_column("turned_away", "Turned away"),
    figure_column("waiting", "Still waiting"),
    figure_column("average", "Average wait"),
    figure_column("longest", "Longest wait"),
  ]

  live table = data_table.table(rows, shown => "{shown.at}", @columns)

  <data_table.Table table={@table} label={label} cards={false} ...>
    view cell(shown, field) {
      if field == "title" { heading(shown) } else { "{@table.cell_text(shown, field)}" }
    }
  </data_table.Table>
}
