// A list of items, as links that run on in rows.
import ./chain { Id }
import ./item { Item }
import ./labels { ItemLink }

pub view Chips(items: [Item], supposing: Id? = none, ...ul) {
  <ul class="chips" ...>
    for entry in items { <li><ItemLink entry={entry} supposing={supposing}/></li> }
  </ul>
}
