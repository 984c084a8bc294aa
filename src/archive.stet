// A cast's folder. Nothing is saved on the way down, since the feed itself holds the descent.
import cores
import io
import json
import tasks
import ./cast { Cast, Record, is_record_of }
import ./feed
import ./sheet

// All that `save` writes.
const saved_names: List<Text> = ["cast.json", "bottles.csv"]

// Returns the saved name that the feed has, wherever it is, or that it's a link to in this folder.
pub fn name_clash(folder: Path, feed_path: Path) -> Text? {
  saved_names.first_where(name => feed_path.name()?.bytes == name.bytes)
    else linked_name(folder, feed_path)
}

// A feed that can't be reached mustn't stop a cast from being resumed. The screen reports it.
fn linked_name(folder: Path, feed_path: Path) -> Text? {
  tasks.limit_waits(feed.max_read_time, () => cores.without_blocking(() => {
    for name in saved_names {
      if io.is_same_file(feed_path, "{folder}/{name}") { return some(copy name) }
    }

    none
  })) catch _ {
    none
  }
}

// Returns none if no ascent has begun in this folder.
pub fn load(folder: Path) -> Cast? {
  // A record that can't be read is never taken for a new cast, which would overwrite it.
  claim if succeeds and result is none { io.read failed io.Error { reason: :missing, .. } }

  // If it reads what `save` wrote, it resumes all of that.
  claim every io.read(_, _) returned saved {
    every record: Record {
      if json.spells(saved, record) {
        succeeds and result is some(cast) and is_record_of(record, cast)
      }
    }
  }

  saved = io.read("{folder}/cast.json") catch io.Error { reason: :missing, .. } { return none }
  Cast.resume(json.decode_saved<Record>(saved))
}

// The sheet comes second, since it can be made again from the record.
pub fn save(folder: Path, record: Record) {
  claim if succeeds {
    any io.save(_, saved, durable) returned _ { durable and json.spells(saved, record) }
  }

  io.save("{folder}/cast.json", json.encode(record))
  io.save("{folder}/bottles.csv", sheet.write(record.ascent))
}
