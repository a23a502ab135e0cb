// The curator's collection, which is kept in the browser, and all that follows from it.
import storage
import ./chain
import ./museum { Museum }
import ./ranking
import ./sample

live saved = storage.slot("museum", sample.collection())

pub live current: Museum = @saved.value
pub live today = chain.assemble(@current.parts())
pub live most_wanted = ranking.most_wanted(@current)
pub live exhibits = @current.of_kind(:exhibit)
pub live running = @exhibits.count(exhibit => ranking.is_running_exhibit(exhibit, @today))
