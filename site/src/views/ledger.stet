// The summary's table of where the money went.
import fields
import extra/data_table

import /site/src/rules/accounts { Account, account_for, total_account }
import /site/src/rules/papers { Paper }
import /site/src/rules/pay { dollars }
import /site/src/rules/shift { Shift, demand }

pub data Line { title: Text, taken: Text, waiting: Text, flaws: Text, undelivered: Text }
pub Line is fields.Fields

fn line(title: Str, account: Account) -> Line {
  Line {
    title,
    taken: dollars(account.taken),
    waiting: dollars(account.lost_to_waiting),
    flaws: dollars(account.lost_to_flaws),
    undelivered: dollars(account.not_delivered),
  }
}

fn lines(shift: Shift) -> List<Line> {
  papers = Paper.all.filter(paper => demand(shift.rota, paper) > 0)
  papers.map(paper => line(paper.title, account_for(shift, paper)))
    + [line("Total", total_account(shift))]
}

const columns = [
  data_table.column("title", "Paper", sortable: false),
  data_table.column("taken", "Taken", sortable: false, numeric: true),
  data_table.column("waiting", "Lost to waiting", sortable: false, numeric: true),
  data_table.column("flaws", "Lost to flaws", sortable: false, numeric: true),
  data_table.column("undelivered", "Not delivered", sortable: false, numeric: true),
]

pub view Ledger(shift: Shift) {
  live table = data_table.table(lines(shift), row => row.title, columns)

  <div class="ledger">
    <data_table.Table table={@table} label="Where the money went" cards={false}/>
  </div>
}
