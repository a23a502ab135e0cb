// The screen that plans a search for several lost tools.
import ./address
import ./chips { Chips }
import ./collection
import ./labels { ItemLink }
import ./plan { Row }
import ./shortlist { largest_allowance }
import ./wording

// This can take a second to work out, so no other screen may read it.
pub live current = plan.of(collection.current, collection.shortlists[address.allowance])

pub view Planner() {
  <section class="planner">
    <title>"Search plan · Getting Old Code Running"</title>
    <header><h2 class="screen-title">"Search plan"</h2><AllowanceChoice/></header>
    <p class="summary" role="status">
      {wording.summary(@current, collection.running, collection.exhibits.size)}
    </p>
    if not @current.rows.is_empty() {
      <ol class="finds">
        for row in @current.rows key row.tool.id { <Find row={row}/> }
      </ol>
      <button class="primary" on.click={collection.set_lost(plan.tools_of(@current.rows), false)}>
        "Mark these as found"
      </button>
    }
    if not @current.left_for_others.is_empty() {
      <section class="others">
        <h3>"Other finds could revive"</h3>
        <Chips items={@current.left_for_others}/>
      </section>
    }
    if not @current.out_of_reach.is_empty() {
      <section class="out-of-reach">
        <h3>"Out of reach"</h3>
        <Chips items={@current.out_of_reach}/>
      </section>
    }
  </section>
}

view AllowanceChoice() {
  <div class="allowance">
    <span id="allowance-label" class="muted">"Allowance of finds"</span>
    <div class="segmented" role="group" aria-labelledby="allowance-label">
      for finds in 1..=largest_allowance {
        <button aria-pressed={finds == address.allowance} on.click={address.allow(finds)}>
          "{finds}"
        </button>
      }
    </div>
  </div>
}

view Find(row: Row) {
  <li>
    <div class="tool">
      <ItemLink entry={row.tool}/>
      <small class="muted">{wording.job(collection.current, row.tool)}</small>
    </div>
    if row.adds.is_empty() {
      <p class="muted">"Needed for a later find."</p>
    } else {
      <Chips items={row.adds}/>
    }
  </li>
}
