import ../rules/assay { Metal }

// A metal's tile from the periodic table, in the color that it has all over the page.
pub view Element(metal: Metal) {
  <span class="element tint-{metal.name}" aria-hidden="true">{metal.symbol}</span>
}
