// Every lie that can be told.
import ../rules/lies { Lie }
import ../rules/things { Detail }
import ./excuses
import ./news
import ./people
import ./troubles

const all_lies = excuses.answers + people.answers + troubles.answers + news.answers

// The answers run from a modest fib to a whopper, and a send-off comes last.
pub fn answers(detail: Detail) -> List<Lie> { all_lies.filter(lie => lie.detail == detail) }
