// The top of the results: where the copper went, or why the page can't say.
import ../rules/adjustments
import ../rules/flags
import ../rules/figures
import ../rules/verdict
import ../rules/balance { Balance }
import ../rules/sheet { Sheet }
import ../rules/stories { Estimate }
import ../rules/suspects { Suspect }
import ../rules/tally { Decimals }
import ./flow_bands { FlowBands }
import ./notices { Flags, Suspects }
import ./sharing { Sharing }

pub view Answer(
  typed: Sheet,
  balance: Balance,
  joint: Estimate,
  suspected: List<Suspect>,
  decimals: Decimals,
) {
  (ore, split) = (tally.ore_tonnes(balance, decimals), tally.ore_percentages(balance))

  <section class="answer panel" id="answer">
    <h2>
      if tally.copper_recovery(balance) is some(recovery) {
        <em>{recovery}</em>
        " of the copper reached the concentrate"
      } else if balance.flow(:copper) is none {
        "Copper's recovery is unknown"
      } else {
        "There was no copper to recover"
      }
    </h2>
    <p class="summary">
      "Of {ore.text(:feed)} t of ore, "
      <strong>"{ore.text(:concentrate)} t ({split.text(:concentrate)}%)"</strong>
      " became concentrate and "
      <strong>"{ore.text(:waste)} t ({split.text(:waste)}%)"</strong>
      " went to waste."
    </p>
    <Flags found={flags.for_answer(typed, balance, joint)} typed={typed}/>
    <Agreement balance={balance}/>
    <Suspects found={suspected}/>
    <FlowBands balance={balance} decimals={decimals}/>
    <footer>
      <small>
        "Each band starts as 100% of that material in the feed. A point marks decimals, and a space marks thousands."
      </small>
      <Sharing typed={typed} balance={balance} decimals={decimals}/>
    </footer>
  </section>
}

view Agreement(balance: Balance) {
  judged = verdict.judge(balance)

  <p class="verdict is-{judged.name}">
    <strong>"{judged.title}."</strong>
    if adjustments.furthest(balance) is some(furthest) {
      " {figures.measurement(furthest.metal, furthest.stream)} moved furthest, by {figures.distance(furthest)} times its uncertainty. "
    } else {
      " No measurement had to move. "
    }
    <a class="screen-only" href="#adjustments">"See the working"</a>
  </p>
}
