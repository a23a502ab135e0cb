// The chain for the centered item.
import ./collection
import ./drawing { Drawing }
import ./item { Item }
import ./tower

pub view Workbench(subject: Item) {
  live built = tower.build(collection.current, subject, [])

  <Drawing built={@built}/>
}
