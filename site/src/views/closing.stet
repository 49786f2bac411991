// The last step of the working, where a reader can add up each line for themselves.
import ../rules/balance { Balance }
import ../rules/bands { Material }
import ../rules/tally { Decimals }
import ./step { Step }

pub view Closing(balance: Balance, decimals: Decimals) {
  <Step id="closing" title="Everything adds up">
    <p class="explanation">
      "With the adjusted grades, what's fed equals the concentrate plus the waste, to the last digit shown. Any rounding is taken up by the waste's last digit."
    </p>
    <dl style.--digits={bands.most_digits(balance, decimals)}>
      for material in Material.all {
        tonnes = material.tonnes(balance, decimals) else continue
        <div class="tint-{material.name}">
          <dt>
            {material.label}
            if material.is_inferred(balance) { <span class="inferred">" inferred"</span> }
          </dt>
          <dd>
            <span><small>"Concentrate "</small>"{tonnes.text(:concentrate)} t"</span>
            <span><small>" + Waste "</small>"{tonnes.text(:waste)} t"</span>
            <strong><small>" = Feed "</small>"{tonnes.text(:feed)} t"</strong>
          </dd>
        </div>
      }
    </dl>
  </Step>
}
