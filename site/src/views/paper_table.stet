// The table of papers, for the first screen and the pause.
import fields
import extra/data_table

import /site/src/art/mark { MarkPicture }
import /site/src/rules/baths { Bath, fresh_span, seconds, ticks_per_second }
import /site/src/rules/booth { loss_per_drop, ticks_per_drop }
import /site/src/rules/papers { Paper }
import /site/src/rules/pay { best_tip, least_tip }

pub data Row {
  paper: Paper,
  developer: Text,
  rinse: Text,
  fixer: Text,
  dryer: Text,
  drops: Text,
  wear: Text,
  price: Text,
  patience: Text,
}

pub Row is fields.Fields

fn row_for(paper: Paper) -> Row {
  Row {
    paper,
    developer: span_text(paper, :developer),
    rinse: span_text(paper, :rinse),
    fixer: span_text(paper, :fixer),
    dryer: span_text(paper, :dryer),
    drops: "{paper.drops} in {seconds(paper.drops * ticks_per_drop)} s",
    wear: "{paper.wear}%",
    price: "{paper.price}¢",
    patience: "{paper.patience / ticks_per_second} s",
  }
}

fn span_text(paper: Paper, bath: Bath) -> Text {
  span = fresh_span(paper, bath)
  "{span.shortest / ticks_per_second}–{span.longest / ticks_per_second} s"
}

fn column(field: Str, label: Str) -> data_table.Column {
  data_table.column(field, label, sortable: false)
}

const columns = [
  column("paper", "Paper"),
  column("developer", "Developer"),
  column("rinse", "Rinse"),
  column("fixer", "Fixer"),
  column("dryer", "Dryer"),
  column("drops", "Drops to drain"),
  column("wear", "Developer used up"),
  column("price", "Price"),
  column("patience", "Full tip until"),
]

pub view PaperTable() {
  live table = data_table.table(Paper.all.map(row_for), row => row.paper.name, columns)

  <div class="papers">
    <data_table.Table table={@table} label="The papers" cards={false} class="pin-first">
      view cell(row, field) {
        if field == "paper" {
          <span aria-hidden="true"><MarkPicture paper={row.paper}/></span><b>{row.paper.title}</b>
        } else {
          {@table.cell_text(row, field)}
        }
      }
    </data_table.Table>
    <p>
      "These are the safe times in fresh baths, and a weak bath needs longer. "
      "Each drop that you don't drain takes {loss_per_drop}% from the next bath. "
      "Customers add a {best_tip}¢ tip, which shrinks by 1¢ a second once they've waited too long. "
      "A perfect Express's tip stops shrinking at {least_tip(:express, :perfect)}¢."
    </p>
  </div>
}
