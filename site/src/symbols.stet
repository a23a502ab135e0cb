// The icons that stand for items.
import icons { Icon }
import ./item { Emblem, Item }

pub view ItemIcon(entry: Item) {
  match entry.role {
    :exhibit(exhibit) => <EmblemIcon emblem={exhibit.emblem}/>
    :language => <Icon name={icons.scroll_text}/>
    :machine => <Icon name={icons.cpu}/>
    :translator(_) => <Icon name={icons.arrow_right_left}/>
    :emulator(_) => <Icon name={icons.venetian_mask}/>
  }
}

pub view EmblemIcon(emblem: Emblem) {
  <Icon
    name={match emblem {
      :prompt => icons.terminal
      :flame => icons.flame
      :waves => icons.waves
      :fish => icons.fish
      :book => icons.book_open
      :planet => icons.orbit
      :weave => icons.grid_3x3
      :heart => icons.heart
      :music => icons.music
      :eye => icons.eye
      :flower => icons.flower_2
      :anchor => icons.anchor
      :crown => icons.crown
    }}
  />
}
