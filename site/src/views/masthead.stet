// The title, and the example shifts to start from.
import ../desk
import ../rules/examples { Example }

pub view Masthead() {
  live chosen = Example.all.first_where(example => example.sheet() == desk.typed)

  <header class="masthead">
    <OpenPit/>
    <div class="page-width">
      <h1>"Where the " <em>"Copper"</em> " Went"</h1>
      <p class="lede">
        "Nobody weighs the waste. Enter the lab's assays, and this page works out how the ore divided, and which measurements had to give."
      </p>
      <div class="examples" role="group" aria-label="Made-up shifts to try">
        for example in Example.all {
          <button
            class="plain"
            aria-pressed={@chosen == example}
            on.click={desk.open(example.sheet())}
          >
            {example.title}
          </button>
        }
      </div>
      <p class="story">
        if @chosen is some(example) {
          {example.story}
        } else if desk.is_saved {
          "These are your own figures. They're saved in this browser, and sent nowhere."
        } else {
          "This browser couldn't save these figures, so they'll be gone when the page is closed."
        }
      </p>
    </div>
  </header>
}

// The benches of an open pit, seen from above.
view OpenPit() {
  <svg class="pit" viewBox="0 0 800 300" aria-hidden="true">
    for bench in 1..=16 {
      size = F64(bench)
      <ellipse
        cx={560.0 - size * 5.0}
        cy={190.0 - size * 5.0}
        rx={size * 21.0}
        ry={size * 11.5}
        transform="rotate(-12 560 190)"
        opacity={1.0 - size / 17.0}
      />
    }
  </svg>
}
