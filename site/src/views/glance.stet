import icons { Icon }
import ../rules/bands { Material }
import ../rules/findings { Conclusion }
import ../rules/tally

fn in_brief(conclusion: Conclusion?) -> Text {
  known = conclusion else return "Waiting for figures"
  :answered(balance, joint) = known else return "No answer fits. See why"
  var parts: List<Text> = ["Split {tally.ore_percentages(balance).text(:concentrate)}%"]
  if tally.copper_recovery(balance) is some(recovery) {
    mark = if Material.copper.is_inferred(balance) { " (inferred)" } else { "" }
    parts.push("Copper recovery {recovery}{mark}")
  }

  if balance.flow(:copper) is none { parts.push("Copper's recovery is unknown") }
  if joint.is_poorly_known() { parts.push("Poorly known") }
  parts.join(" · ")
}

// On a narrow screen the results are below the sheet, so this keeps the gist in sight.
pub view Glance(conclusion: Conclusion?) {
  <a class="glance" href="#answer">{in_brief(conclusion)}<Icon name={icons.arrow_down}/></a>
}
