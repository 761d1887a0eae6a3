// What each guest has been led to believe about you.
import fields
import extra/data_table
import ../evening
import ../rules/facts { Fact }
import ../rules/guests { Guest }

data Row { fact: Text, nan: Text, margaret: Text, gerald: Text, kit: Text }
Row is fields.Fields

fn row_for(fact: Fact) -> Row {
  Row {
    fact: fact.phrase,
    nan: belief(:nan, fact),
    margaret: belief(:margaret, fact),
    gerald: belief(:gerald, fact),
    kit: belief(:kit, fact),
  }
}

fn belief(guest: Guest, fact: Fact) -> Text {
  hearsay = evening.now.hearsay
  if not hearsay.is_aware(guest, fact) { return "–" }
  if hearsay.known_to(guest).any(lie => lie.denies(fact)) { "doubts" } else { "believes" }
}

pub view Beliefs() {
  live facts = Fact.all.filter(fact => evening.now.story.lies.any(lie => lie.facts.has(fact)))
  live columns = [data_table.column("fact", "That you…", sortable: false)]
    + Guest.all.map(guest => data_table.column(guest.name, guest.title, sortable: false))
  live table = data_table.table(@facts.map(fact => row_for(fact)), row => row.fact, @columns)

  <data_table.Table
    table={@table}
    label="Who knows what"
    empty="You haven't let anything slip about yourself yet."
    cards={false}
  >
    view cell(row, field) {
      text = @table.cell_text(row, field)
      <span class.doubted={text == "doubts"} class.believed={text == "believes"}>{text}</span>
    }
  </data_table.Table>
}
