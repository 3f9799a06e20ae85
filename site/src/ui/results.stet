// The comparison's table, and under it the chosen row's figures for each queue.
import fields
import extra/data_table
import ../comparison { Comparison, Row }
import ../departments
import ../planning
import ../rules/figures { Figures }
import ../rules/office { Link }
import ../words

// A row of either table, as it's shown. `at` tells them apart, since a plan can have any name.
data Line {
  at: Size,
  title: Text,
  served: Text,
  turned_away: Text,
  waiting: Text,
  average: Text,
  longest: Text,
}

Line is fields.Fields

fn Line.new(at: Size, title: Str, figures: Figures) -> Line {
  [served, turned_away, waiting, average, longest] = words.for_figures(figures)
  Line { at, title, served, turned_away, waiting, average, longest }
}

pub view CompareButton() {
  fn compare() {
    planning.compare()
    Window.focus("results")
    Window.scroll_to("results")
  }

  <button id="compare" class="small" on.click={compare()}>"Compare"</button>
}

pub view Results(compared: Comparison) {
  live lines = List.filled_by(
    compared.rows.size,
    at => Line(at, words.for_subject(compared.rows[at].subject), compared.rows[at].total),
  )

  fn choose(at: Size) {
    planning.choose(at)
    if planning.choice is not none { Window.scroll_into_view("by-queue") }
  }

  fn close() {
    planning.close()
    Window.focus("compare")
  }

  <section id="results" aria-label="Comparison" tabindex="-1" on.keydown.escape={close()}>
    <header>
      <h2>"On the same callers"</h2>
      <button class="small" aria-label="Close the comparison" on.click={close()}>"Close"</button>
    </header>
    <p class="stretch">{words.for_stretch(compared)}</p>
    <Sheet class="totals" label="Each set of links" first_column="Links" lines={@lines}>
      view heading(line) {
        <button
          class="plain row-link"
          class.kept={compared.rows[line.at].subject is :kept(_)}
          aria-pressed={planning.choice == line.at}
          on.click={choose(line.at)}
        >
          {line.title}
        </button>
        if compared.is_best(compared.rows[line.at]) { " "<span class="best">"Best"</span> }
      }
    </Sheet>
    if planning.chosen is some(row) {
      <Queues row={row}/>
    } else {
      <p>"Choose a row to see each queue, and a plan's to preview it."</p>
    }
  </section>
}

view Queues(row: Row) {
  live title = "{words.for_subject(row.subject)}, by queue"
  live lines =
    List.filled_by(row.queues.size, kind => Line(kind, departments.title(kind), row.queues[kind]))

  <header id="by-queue">
    <h3>{@title}</h3>
    <button class="small" aria-label="Clear the choice" on.click={planning.clear_choice()}>
      "Clear"
    </button>
  </header>
  <Sheet class="queues" label={@title} first_column="Queue" lines={@lines}>
    view heading(line) {
      <span style.color={departments.of(line.at).css}>{line.title}</span>
    }
  </Sheet>
  if planning.previewed is not none {
    <LinkList title="New" links={planning.changes.new}/>
    <LinkList title="To be cut" links={planning.changes.cut}/>
  }
}

// It says in words what the floor shows.
view LinkList(title: Str, links: [Link]) {
  <p class="changes">
    "{title}:"
    if links.is_empty() { " none" }
    for link in links key (link.kind, link.desk) {
      " "<span>"{departments.title(link.kind)} → {departments.title(link.desk)}"</span>
    }
  </p>
}

fn figure_column(field: Str, label: Str) -> data_table.Column {
  data_table.column(field, label, sortable: false, numeric: true)
}

view Sheet(label: Str, first_column: Str, lines: List<Line>, heading: view(Line), ...div) {
  live columns = [
    data_table.column("title", first_column, sortable: false),
    figure_column("served", "Served"),
    figure_column("turned_away", "Turned away"),
    figure_column("waiting", "Still waiting"),
    figure_column("average", "Average wait"),
    figure_column("longest", "Longest wait"),
  ]

  live table = data_table.table(lines, line => "{line.at}", @columns)

  <data_table.Table table={@table} label={label} cards={false} ...>
    view cell(line, field) {
      if field == "title" { heading(line) } else { "{@table.cell_text(line, field)}" }
    }
  </data_table.Table>
}
