// The saved scarves. Each has a file of its own, even if two games have drawn the same name.
import bytes { Bytes }
import file_changes
import io
import ./book { Pair }
import ./loops { Loop }

const extension = ".scarf"

// The part of a scarf that has passed the doorstep.
pub data Keepsake {
  started: Moment,
  loops: List<Loop>,
  // The default is for scarves that were saved before there was a choice.
  pair: Pair = Pair { pattern: :freehand, pace: :brisk },
}

pub Keepsake is Bytes { is_saved = true }

pub fn Keepsake.score(self) -> Int {
  claim result == @loops.sum(each => if each.state is :knitted { each.points } else { 0 })

  loops.score(@loops)
}

// These are the same scarf, and all that had passed the doorstep is still there, just as it was.
pub spec fn has_grown_into(was: Keepsake, now: Keepsake) -> Bool {
  was.started == now.started and was.pair == now.pair and was.loops.is_prefix_of(now.loops)
}

fn Keepsake.continues(self, earlier: Keepsake) -> Bool {
  claim result == has_grown_into(earlier, self)

  @started == earlier.started
    and @pair == earlier.pair
    and @loops.first_items(earlier.loops.size) == earlier.loops
}

pub data Entry { name: Text, score: Int, scarf: Frozen<Keepsake>, is_saved: Bool }

pub type Drawer {
  // By pattern and pace, and then with the best first.
  pub readonly entries: List<Entry> = [],
  // Files that couldn't be read, and are left alone.
  pub readonly unreadable: List<Text> = [],
}
  claim every entry in @entries { entry.score == entry.scarf.score() }
  claim is_ranked(@entries)
  claim every method { loses_nothing(old @entries, @entries) }

// They share a pair, and `a` has the better score, or the same score and an earlier start.
spec fn beats(a: Entry, b: Entry) -> Bool {
  a.scarf.pair == b.scarf.pair
    and (a.score > b.score or (a.score == b.score and a.scarf.started < b.scarf.started))
}

spec fn is_ranked(entries: [Entry]) -> Bool {
  every later in 0..entries.size {
    every earlier in 0..later { not beats(entries[later], entries[earlier]) }
  }
}

pub spec fn loses_nothing(was: [Entry], now: [Entry]) -> Bool {
  every earlier in was {
    any entry in now {
      entry.name == earlier.name and has_grown_into(earlier.scarf, entry.scarf)
    }
  }
}

pub fn Drawer.new() -> Drawer { Drawer {} }

pub fn Drawer.load(folder: Path) -> Drawer {
  var drawer = Drawer {}
  for file in io.list_names(folder) {
    name = file.strip_suffix(extension) else continue
    found = bytes.try_decode<Keepsake>(io.read("{folder}/{file}")) catch _ { none }
    if found is some(scarf) {
      drawer.entries.push(Entry.new(name, scarf, is_saved: true))
    } else {
      drawer.unreadable.push(file)
    }
  }

  rank(edit drawer.entries)
  drawer
}

fn Entry.new(name: Str, take scarf: Keepsake, is_saved: Bool) -> Entry {
  Entry { name, score: scarf.score(), scarf: Frozen.of(scarf), is_saved }
}

// Of two scarves with the same score, the older keeps its place.
fn rank(edit entries: List<Entry>) {
  entries.sort_by(entry => {
    pair = entry.scarf.pair
    (Int(pair.pattern), Int(pair.pace), -entry.score, entry.scarf.started)
  })
}

// Returns how `entries[at]` ranks among the scarves of its pair, from 1.
pub fn Drawer.place(self, at: Size) -> Int {
  require at < @entries.size

  // It comes after all that beat it, and before all that it beats. No other pair's scarves count.
  spec own = @entries[at]
  claim result > @entries.count(other => beats(other, own))
  claim result
    <= @entries.count(other => other.scarf.pair == own.scarf.pair and not beats(own, other))

  1 + @entries[..at].count(entry => entry.scarf.pair == @entries[at].scarf.pair)
}

pub fn Drawer.count(self, pair: Pair) -> Size { @entries.count(entry => entry.scarf.pair == pair) }

// Returns where this pair's best scarf is in `entries`, if it has any.
pub fn Drawer.find_best(self, pair: Pair) -> Size? {
  claim (result is none) == @entries.all(entry => entry.scarf.pair != pair)
  claim if result is some(at) {
    @entries[at].scarf.pair == pair and every other in @entries { not beats(other, @entries[at]) }
  }

  @entries.find_where(entry => entry.scarf.pair == pair)
}

// Returns the pair of the scarf that was started most recently.
pub fn Drawer.latest_pair(self) -> Pair? {
  @entries.max_by(entry => entry.scarf.started)?.scarf.pair
}

// Adds a scarf for the next `save` to write. It takes the place of its own shorter version, but not
// of another scarf that has the same name.
pub fn Drawer.put(edit self, name: Str, take scarf: Keepsake) {
  claim any entry in @entries {
    entry.name == name and entry.scarf.value == old scarf and not entry.is_saved
  }

  claim every entry in old @entries {
    @entries.has(entry) or (entry.name == name and has_grown_into(entry.scarf, old scarf))
  }

  @entries.retain(entry => not (entry.name == name and scarf.continues(entry.scarf)))
  @entries.push(Entry.new(name, scarf, is_saved: false))
  rank(edit @entries)
}

pub fn Drawer.is_saved(self) -> Bool { @entries.all(entry => entry.is_saved) }

// If this fails, the next call tries the same scarves again.
pub fn Drawer.save(edit self, folder: Path) {
  claim if succeeds {
    every entry in @entries { entry.is_saved }
  }

  // A scarf counts as saved only once it has been written, and nothing else about it changes.
  claim @entries.size == old @entries.size
  claim every at, was in old @entries {
    @entries[at] == was
      or (@entries[at] == Entry { ..was, is_saved: true } and is_written(was.scarf))
  }

  for edit entry in @entries {
    if entry.is_saved { continue }
    write(folder, entry.name, entry.scarf) catch io.Error { reason: :missing, .. } {
      io.make_private_folders(folder)
      write(folder, entry.name, entry.scarf)
    }

    entry.is_saved = true
  }
}

spec fn is_written(scarf: Keepsake) -> Bool {
  any write(_, _, written) returned _ { written == scarf }
}

// Saves to the first of NAME, NAME-2, NAME-3 and so on that holds nothing but this scarf.
fn write(folder: Path, name: Str, scarf: Keepsake) {
  claim if succeeds {
    any file_changes.Snapshot.replace_if_unchanged(_, _, contents, _) returned _ {
      bytes.try_decode<Keepsake>(contents) == scarf
    }
  }

  // The proof of the same claim in main.stet rests on this one.
  claim before file_changes.Snapshot.replace_if_unchanged(target, _, contents, _) {
    if target.bytes is some(saved) {
      bytes.try_decode<Keepsake>(saved) is some(was)
        and bytes.try_decode<Keepsake>(contents) is some(now)
        and has_grown_into(was, now)
    }
  }

  var number = 1
  loop {
    suffix = if number == 1 { "" } else { "-{number}" }
    file = "{name}{suffix}{extension}"
    path: Path = "{folder}/{file}"
    seen = file_changes.snapshot(path) catch e {
      // If the fault may pass, or is the whole folder's, another name is no better.
      is_lasting = e.reason is :denied | :is_folder | :not_file | :link | :invalid
      if not (is_lasting and io.list_names(folder).has(file)) { fail e }
      number += 1
      continue
    }

    if seen.bytes is some(saved) and not scarf.may_replace(saved) {
      number += 1
      continue
    }

    // If another run has written there meanwhile, look at it again.
    seen.replace_if_unchanged(path, bytes.encode(scarf)) catch io.Error { reason: :changed, .. } {
      continue
    }

    return
  }
}

fn Keepsake.may_replace(self, saved: [u8]) -> Bool {
  bytes.try_decode<Keepsake>(saved) is some(earlier) and @continues(earlier)
}
