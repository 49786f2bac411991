import icons { Icon }
import ../rules/balance { Outcome }
import ../rules/tally

fn in_brief(outcome: Outcome?) -> Text {
  known = outcome else return "Waiting for figures"
  :balanced(balance) = known else return "No answer fits. See why"
  split = "Split {tally.ore_percentages(balance).text(:concentrate)}%"
  recovery = tally.copper_recovery(balance) else return split
  "{split} · Copper recovery {recovery}"
}

// On a narrow screen the results are below the sheet, so this keeps the gist in sight.
pub view Glance(outcome: Outcome?) {
  <a class="glance" href="#answer">{in_brief(outcome)}<Icon name={icons.arrow_down}/></a>
}
