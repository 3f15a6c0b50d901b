// Shows a lawyer what their minimum means. It's all worked out in the page, from their own points.
import ../../share/clauses { Clause, Package, terms_of }
import ../../share/scoring { Sheet }

const max_bars = 24

// How many packages in one range of totals fall short of the minimum, and how many meet it.
data Bar { short: Int = 0, enough: Int = 0 }

fn bars_for(sheet: Sheet, packages: [Package], best: Int) -> List<Bar> {
  total_count = best + 1
  var bars = List.filled(min(total_count, max_bars), Bar {})
  for package in packages {
    if not sheet.allows(package) { continue }
    edit bar = bars[sheet.total(package) * bars.size / total_count]
    if sheet.accepts(package) { bar.enough += 1 } else { bar.short += 1 }
  }

  bars
}

// Every package that the red lines leave, by what it's worth, from 0 up to the best.
pub view Spread(sheet: Sheet, packages: List<Package>, best: Int) {
  live bars = bars_for(sheet, packages, best)
  live height = @bars.map(bar => bar.short + bar.enough).max() else 1

  <figure class="screen-only">
    <svg
      class="spread"
      viewBox="0 0 {@bars.size} {@height}"
      preserveAspectRatio="none"
      role="img"
      aria-label="How many packages have each total"
    >
      for i, bar in @bars key i {
        if bar.short > 0 {
          <rect class="short" x={i} y={@height - bar.short} width="0.85" height={bar.short}/>
        }
        if bar.enough > 0 {
          <rect
            class="enough"
            x={i}
            y={@height - bar.short - bar.enough}
            width="0.85"
            height={bar.enough}
          />
        }
      }
    </svg>
    <figcaption>
      <span>"0"</span><span>"Packages, by their total"</span><span>"{best}"</span>
    </figcaption>
  </figure>
}

// `reach` is how many packages the sheet accepts, as in "3 of 6". `best` is its best total, or none
// if its red lines leave nothing.
pub view Outlook(
  listed: List<Clause>,
  sheet: Sheet,
  packages: List<Package>,
  reach: Str,
  best: Int?,
) {
  <p class="reach screen-only">
    "You'd accept "
    <strong>{reach}</strong>
    " packages."
    if best is some(total) { " Your best is worth {total}." }
  </p>
  if best is none {
    <p class="alert warning screen-only">"Your red lines leave no possible package."</p>
  } else if best != 0 {
    <WorstAcceptable listed={listed} sheet={sheet} packages={packages}/>
  }
}

// The least that a lawyer would be agreeing to, which is easier to judge than a number.
view WorstAcceptable(listed: List<Clause>, sheet: Sheet, packages: List<Package>) {
  live acceptable = packages.filter(package => sheet.accepts(package))

  if @acceptable.min_by(package => sheet.total(package)) is some(worst) {
    <div class="worst screen-only">
      <strong>"The worst you'd accept is worth {sheet.total(worst)}"</strong>
      <dl class="figures">
        for i, term in terms_of(listed, worst) key i {
          <div><dt>{term.title}</dt><dd>{term.wording}</dd></div>
        }
      </dl>
    </div>
  } else {
    <p class="alert warning screen-only">"No package can meet this minimum."</p>
  }
}
