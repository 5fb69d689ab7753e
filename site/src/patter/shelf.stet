// The scripts that someone has saved.
import json { Json }
import ./samples { Sample }

pub data Script { key id: Int, title: Text, patter: Text }
Script is Json

pub fn Script.name(self) -> Str {
  if @title.is_blank() { "Untitled" } else { @title }
}

// There's always a script to write in.
pub type Shelf { pub readonly scripts: List<Script>, next_id: Int } where scripts.size > 0
pub Shelf is Json

pub fn Shelf.new() -> Shelf {
  scripts = Sample.all.map(it => Script { id: Int(it), title: it.title, patter: it.patter() })
  Shelf { next_id: scripts.size, scripts }
}

// Returns the first script if this one has been deleted.
pub fn Shelf.find(self, id: Int) -> Script {
  @scripts.first_where(script => script.id == id) else @scripts[0]
}

// Returns the new script's id.
pub fn Shelf.add(edit self, title: Str, patter: Str) -> Int {
  claim @scripts == old @scripts + [Script { id: result, title, patter }]
  claim every other in old @scripts { other.id != result }

  // A script that was put back may have come from an earlier shelf.
  while @scripts.any(script => script.id == @next_id) { @next_id += 1 }
  @scripts.push(Script { id: @next_id, title, patter })
  @next_id += 1
  @next_id - 1
}

// A script that another tab has just deleted is put back, so that these words aren't lost.
pub fn Shelf.save(edit self, script: Script) {
  claim @find(script.id) == script
  claim every other in old @scripts { other.id == script.id or @scripts.has(other) }

  match @scripts.find_where(other => other.id == script.id) {
    some(index) => @scripts[index] = script
    none => @scripts.push(script)
  }
}

pub fn Shelf.remove(edit self, id: Int) {
  claim every script in old @scripts { @scripts.has(script) == (script.id != id) }

  if @scripts.all(script => script.id == id) { _ = @add("", "") }
  @scripts.retain(script => script.id != id)
}
