// The top of the results: where the copper went, or why the page can't say.
import ../rules/balance { Balance }
import ../rules/tally
import ./flow_bands { FlowBands }
import ./notices { Cautions }

pub view Answer(balance: Balance) {
  (ore, split) = (tally.ore_tonnes(balance), tally.ore_percentages(balance))

  <section class="answer panel" id="answer">
    <h2>
      if tally.metal_percentages(balance, :copper) is some(copper) {
        <em>"{copper.text(:concentrate)}%"</em>
        " of the copper reached the concentrate"
      } else {
        "There was no copper to recover"
      }
    </h2>
    <p class="summary">
      "Of {ore.text(:feed)} t of ore, "
      <strong>"{ore.text(:concentrate)} t ({split.text(:concentrate)}%)"</strong>
      " became concentrate and "
      <strong>"{ore.text(:waste)} t ({split.text(:waste)}%)"</strong>
      " went to waste."
    </p>
    <Cautions sample={balance.sample}/>
    <FlowBands balance={balance}/>
  </section>
}
