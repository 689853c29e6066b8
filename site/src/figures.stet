// How rates are written, and the drawings of what became of some eggs.
import locale
import messages
import ../../share/eggs { Fate, Rate, Tally, million }

table Say          | text: Literal? {
  fate(fate: Fate) | `{fate, select, hatched {Hatched} unhatched {Didn’t hatch} broken {Broken} other {Infertile}}`
  eggs_set         | `Eggs set`
  fertility        | `Fertile`
  hatch_rate       | `Fertile eggs hatched`
}

Say is translated

pub fn percent(rate: Rate) -> Text {
  if rate.whole == 0 { return "–" }
  locale.percent(F64(rate.part) / F64(rate.whole), decimals: 1)
}

pub fn percent_of_million(part: Int) -> Text { percent(Rate { part, whole: million }) }

pub view Rates(tally: Tally) {
  <dl class="rates">
    <div><dt>{say(:eggs_set)}</dt><dd>{locale.number(tally.set)}</dd></div>
    <div><dt>{say(:fertility)}</dt><dd>{percent(tally.fertility())}</dd></div>
    <div><dt>{say(:hatch_rate)}</dt><dd>{percent(tally.hatch_rate())}</dd></div>
  </dl>
}

// This has the drawings' numbers, so screen readers skip the drawings themselves.
pub view Legend(tally: Tally) {
  <ul class="fates">
    for fate in Fate.all {
      <li>
        <i class={fate.name}></i>"{say(:fate(fate))} " <b>{locale.number(tally.count(fate))}</b>
      </li>
    }
  </ul>
}

pub view EggBar(tally: Tally) {
  <div class="egg-bar" aria-hidden="true">
    for fate in Fate.all if tally.count(fate) > 0 {
      <span class={fate.name} style.flex-grow="{tally.count(fate)}"></span>
    }
  </div>
}

const eggs_in_a_row = 18
const most_eggs_drawn = 216

// Draws each egg, unless there are too many to make out.
pub view EggTray(tally: Tally) {
  if tally.set > most_eggs_drawn {
    <EggBar tally={tally}/>
  } else {
    <svg
      class="egg-tray"
      viewBox="0 0 {eggs_in_a_row * 10} {tally.set.ceil_div(eggs_in_a_row) * 12}"
      aria-hidden="true"
    >
      for i, fate in Fate.all.flat_map(it => List.filled(tally.count(it), it)) key i {
        <path
          class={fate.name}
          transform="translate({i % eggs_in_a_row * 10} {i / eggs_in_a_row * 12})"
          d="M5 1C7 1 9 4.4 9 7A4 4 0 0 1 1 7C1 4.4 3 1 5 1Z"
        />
      }
    </svg>
  }
}
