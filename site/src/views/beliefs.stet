// What each guest has been led to believe about you.
import fields
import extra/data_table
import ../evening
import ../rules/facts { Fact }
import ../rules/guests { Guest }
import ../rules/lies { Lie }
import ../rules/statements { Statement }

data Row { fact: Text, nan: Text, margaret: Text, gerald: Text, kit: Text }
Row is fields.Fields

// Something that these `lies` say about you, and that the `rivals` deny.
fn row_for(said: Statement, lies: [Lie], rivals: [Lie]) -> Row {
  Row {
    fact: said.phrase(),
    nan: belief(:nan, lies, rivals),
    margaret: belief(:margaret, lies, rivals),
    gerald: belief(:gerald, lies, rivals),
    kit: belief(:kit, lies, rivals),
  }
}

fn belief(guest: Guest, lies: [Lie], rivals: [Lie]) -> Text {
  hearsay = evening.now.hearsay
  if not lies.any(lie => hearsay.knows(guest, lie)) { return "–" }
  if rivals.any(lie => hearsay.knows(guest, lie)) { "doubts" } else { "believes" }
}

fn rows() -> List<Row> {
  told = evening.now.story.lies
  var found = List<Row>()
  for fact in Fact.all {
    lies = told.filter(lie => lie.facts.has(fact))
    if lies.is_empty() { continue }
    found.push(row_for(:fact(fact), lies, told.filter(lie => lie.denies(fact))))
  }

  for thing in evening.now.story.things() {
    send_off = told.first_where(lie => lie.sends_off(thing)) else continue
    later = told.filter(lie => evening.now.hearsay.revives(lie, send_off))
    found.push(row_for(:gone(thing), [send_off], later))
    if not later.is_empty() { found.push(row_for(:still_here(thing), later, [send_off])) }
  }

  found
}

pub view Beliefs() {
  live columns = [data_table.column("fact", "That you…", sortable: false)]
    + Guest.all.map(guest => data_table.column(guest.name, guest.title, sortable: false))
  live table = data_table.table(rows(), row => row.fact, @columns)

  <div class="beliefs">
    <data_table.Table
      table={@table}
      label="Who knows what"
      empty="You haven't let anything slip about yourself yet."
      cards={false}
    >
      view cell(row, field) {
        text = @table.cell_text(row, field)
        <span class.doubted={text == "doubts"} class.believed={text == "believes"}>{text}</span>
      }
    </data_table.Table>
  </div>
}
