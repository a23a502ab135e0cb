// The ranking of lost tools.
import ./address
import ./collection
import ./labels { GivenUpBadge }
import ./ranking { Wanted }
import ./symbols { ItemIcon }
import ./wording

pub view MostWanted() {
  <aside class="wanted" aria-labelledby="wanted-title">
    <h2 id="wanted-title">"Most wanted"</h2>
    <p class="muted">
      "Lost tools, by how many dark exhibits each would revive if it alone turned up."
    </p>
    if collection.most_wanted.is_empty() { <p class="empty">"No tool is listed as lost."</p> }
    <ol>
      for row in collection.most_wanted key row.tool.id { <Poster row={row}/> }
    </ol>
  </aside>
}

view Poster(row: Wanted) {
  live waits_for_itself = row.tool.is_self_hosted()
    and row.tool.written_in() is some(code)
    and not collection.today.runs(code)

  <li class.scoreless={row.revives.is_empty()}>
    <a href={address.of(row.tool.id)} aria-current={if address.is_centered(row.tool.id) { "true" }}>
      <span class="score">"{row.revives.size}"</span>
      <span class="heading"><strong>{row.tool.name}</strong><GivenUpBadge entry={row.tool}/></span>
      <small>{wording.job(collection.current, row.tool)}</small>
      <span class="revives">
        for exhibit in row.revives {
          <span role="img" aria-label={exhibit.name} data-tip={exhibit.name}>
            <ItemIcon entry={exhibit}/>
          </span>
        }
        if @waits_for_itself { <small class="danger">"It couldn't start itself."</small> }
      </span>
    </a>
  </li>
}
