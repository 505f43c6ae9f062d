// The best score in each canyon, which this browser keeps.
import json { Json }
import storage
import ./canyon { Site }
import ./score { Score }

data Records { by_canyon: Map<Text, Score> = Map() }
Records is Json

live records = storage.slot("records", Records {})

pub fn best_in(site: Site) -> Score? { @records.value.by_canyon.get(site.name) }

pub fn add(site: Site, latest: Score) {
  @records.change(
    it => it.by_canyon[site.name] = score.better(it.by_canyon.get(site.name), latest, site)
  )
}
