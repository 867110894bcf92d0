// The sample map, and changes to it. Each value is given as JSON, so that it can be a wrong one.
import json

const sample: [u8] = embed "../../../maps/brine.json"

pub type MapJson { tree: json.Tree }

pub fn brine(litres: Int = 0) -> MapJson {
  MapJson { tree: parse(sample) }.set("plant.start.litres", "{litres}")
}

// A path has dots between its steps, as in "plant.inlets.0.flow". A number is a position in a
// list, and not an address.
pub fn MapJson.set(take self, path: Str, value: Str) -> MapJson {
  if not @tree.put_at(path.split('.').list(), parse(value)) { panic("can't set {path}") }
  self
}

pub fn MapJson.without(take self, names: [Str]) -> MapJson {
  for name in names { _ = @tree.remove(name) else panic("there's no {name}") }
  self
}

pub fn MapJson.append(take self, list: Str, entry: Str) -> MapJson {
  if not @tree.push_at(list.split('.').list(), parse(entry)) { panic("{list} isn't a list") }
  self
}

pub fn MapJson.prepend(take self, list: Str, entry: Str) -> MapJson {
  entries = [parse(entry)] + (@tree.list_at(list) else panic("{list} isn't a list"))
  _ = @tree.put(list, :list(entries))
  self
}

// It's all on one line.
pub fn MapJson.text(self) -> Text { @tree.json() }

fn parse(text: [u8]) -> json.Tree {
  json.parse(text).tree() catch error { panic("{error}") }
}
