// The verdict on a period, and the machines in order of the waiting that they caused.
import ../../src/findings { Findings, Rank }
import ./lanes { percent }
import ./times

fn charged(found: Findings) -> Int { found.ranking.sum(rank => rank.caused) }
fn waiting(found: Findings) -> Int { charged(found) + found.unexplained }

pub view Totals(found: Findings) {
  live faults = found.ranking.sum(rank => rank.faults)

  <dl class="stats">
    <div class="verdict">
      <dt>"Who stopped the line"</dt>
      if found.worst is [first, ..] {
        <dd class="danger">{found.worst.map(rank => rank.name).join(", ")}</dd>
        <dd>
          "{times.length(first.caused)} of waiting{if found.worst.size > 1 { " each" } else { "" }}"
        </dd>
      } else {
        <dd>"Nobody"</dd>
        <dd>"No waiting traces to a fault"</dd>
      }
    </div>
    <div>
      <dt>"Waiting"</dt>
      <dd>{times.length(waiting(found))}</dd>
      <dd>"Added up over all machines"</dd>
    </div>
    <div>
      <dt>"Unexplained"</dt>
      <dd>{times.length(found.unexplained)}</dd>
      <dd>"{share(found.unexplained, found)} of the waiting"</dd>
    </div>
    <div>
      <dt>"In fault"</dt>
      <dd>{times.length(found.ranking.sum(rank => rank.in_fault))}</dd>
      <dd>{@faults.with_noun("fault", "faults")}</dd>
    </div>
  </dl>
}

fn share(minutes: Int, found: Findings) -> Text {
  "{percent(minutes, waiting(found)).to_fixed(0)}%"
}

// Each bar has the minutes that were lost upstream, and then those that were lost downstream.
pub view Ranking(found: Findings) {
  live longest = max(found.ranking.first()?.caused else 0, found.unexplained)

  <ol class="ranking" aria-label="Ranking">
    for rank in found.ranking {
      <li class.muted={rank.caused == 0}>
        <span class="position">
          if rank.caused > 0 {
            "{found.ranking.count(other => other.caused > rank.caused) + 1}"
          } else {
            "–"
          }
        </span>
        <div><strong>{rank.name}</strong><small>{own_faults(rank)}</small></div>
        <div class="meter">
          <Part
            tone="no-room"
            minutes={rank.caused - rank.starved}
            of={@longest}
            label="upstream, with no room"
          />
          <Part
            tone="no-bottles"
            minutes={rank.starved}
            of={@longest}
            label="downstream, with no bottles"
          />
        </div>
        <b>{times.length(rank.caused)}</b>
        if rank.caused > 0 { <span class="split">{split(rank)}</span> }
      </li>
    }
    <li class="rest">
      <span></span>
      <div><strong>"Unexplained"</strong><small>"No fault in that direction"</small></div>
      <div class="meter">
        <Part tone="hatched" minutes={found.unexplained} of={@longest} label="unexplained"/>
      </div>
      <b>{times.length(found.unexplained)}</b>
    </li>
  </ol>
}

view Part(tone: Literal, minutes: Int, of: Int, label: Str) {
  live text = "{times.length(minutes)} {label}"

  if minutes > 0 {
    <i class={tone} role="img" aria-label={@text} style.width="{percent(minutes, of)}%"></i>
  }
}

fn split(rank: Rank) -> Text {
  "{times.length(rank.caused - rank.starved)} upstream, {times.length(rank.starved)} downstream"
}

fn own_faults(rank: Rank) -> Text {
  if rank.faults == 0 { return "No faults" }
  "{rank.faults.with_noun("fault", "faults")}, {times.length(rank.in_fault)}"
}
