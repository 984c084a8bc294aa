// A cast's folder. The feed itself holds the descent, so all that's saved on the way down is where
// the operator says that it begins.
import cores
import io
import json { Json }
import tasks
import ./cast { Cast, Record, Restart, is_record_of }
import ./feed { Cut }
import ./sheet

// All that's needed to rebuild a profile that was restarted.
pub data Bookmark { restart: Restart, cut: Cut }

pub Bookmark is Json { is_saved = true }

pub type Progress = descent(Bookmark) | ascent(Record)

// The folder that the cast has locked, which its path may no longer lead to. No other can get its
// identity while the lock is held.
pub data Folder { path: Path, identity: io.Stat }

pub data Lost {}

pub Lost is Shown {
  fn text(self) -> LogLine { "the folder has been deleted, renamed or replaced" }
}

// All that `save` writes.
table SavedFile | file_name: Str {
  record        | "cast.json"
  sheet         | "bottles.csv"
  bookmark      | "restart.json"
}

fn SavedFile.path_in(self, folder: Path) -> Path { "{folder}/{@file_name}" }

// Returns the saved name that the feed has, wherever it is, or that it's a link to in this folder.
pub fn name_clash(folder: Path, feed_path: Path) -> Text? {
  clash = SavedFile.all.first_where(file => feed_path.name()?.bytes == file.file_name.bytes)
    else linked_file(folder, feed_path)
  Text((try clash).file_name)
}

// A feed that can't be reached mustn't stop a cast from being resumed. The screen reports it.
fn linked_file(folder: Path, feed_path: Path) -> SavedFile? {
  tasks.limit_waits(feed.max_read_time, () => cores.without_blocking(() => {
    for file in SavedFile.all {
      if io.is_same_file(feed_path, file.path_in(folder)) { return some(file) }
    }

    none
  })) catch _ {
    none
  }
}

// Returns none if no ascent has begun in this folder.
pub fn load(folder: Path) -> Cast? {
  // A record that can't be read is never taken for a new cast, which would overwrite it.
  claim if succeeds and result is none { io.read failed io.Error { reason: :missing, .. } }

  // If it reads what `save` wrote, it resumes all of that.
  claim every io.read(_, _) returned saved {
    every record: Record {
      if json.spells(saved, record) {
        succeeds and result is some(cast) and is_record_of(record, cast)
      }
    }
  }

  saved = io.read(SavedFile.record.path_in(folder)) catch io.Error { reason: :missing, .. } {
    return none
  }

  Cast.resume(json.decode_saved<Record>(saved))
}

// Returns none if the profile has never been restarted in this folder.
pub fn load_bookmark(folder: Path) -> Bookmark? {
  // One that can't be read is never passed over, which would bring a false start back.
  claim if succeeds and result is none { io.read failed io.Error { reason: :missing, .. } }
  claim every io.read(_, _) returned saved {
    every bookmark: Bookmark {
      if json.spells(saved, bookmark) { succeeds and result == bookmark }
    }
  }

  saved = io.read(SavedFile.bookmark.path_in(folder)) catch io.Error { reason: :missing, .. } {
    return none
  }

  json.decode_saved<Bookmark>(saved)
}

fn Folder.must_be(self, opened: io.Folder) {
  if not (opened.stat() is some(found) and found.is_same_file(@identity)) { fail Lost {} }
}

// Fails unless the folder still has its name.
pub fn check(folder: Folder) {
  claim if succeeds {
    any io.Folder.open_to_read(path) returned at_path {
      identical(path, folder.path) and any io.Folder.stat(looked_at, below) returned some(found) {
        identical(looked_at, at_path) and below == "" and found.is_same_file(folder.identity)
      }
    }
  }

  opened = io.Folder.open_to_read(folder.path) catch io.Error { reason: :missing, .. } {
    fail Lost {}
  }

  folder.must_be(opened)

  // If it's the working folder, "." still leads to it once it has been deleted.
  _ = io.real_path(folder.path)
}

pub fn save(folder: Folder, progress: Progress) {
  // Files go only into an open folder that's the cast's own, whatever takes its name meanwhile.
  claim never uses files except [files.read, io.Folder.open_to_edit, io.Folder.save]
  claim before io.Folder.save(into, _, _, _, _) {
    any io.Folder.stat(looked_at, path) returned some(found) {
      identical(looked_at, into) and path == "" and found.is_same_file(folder.identity)
    }
  }

  claim if succeeds {
    any io.Folder.save(_, _, saved, _, durable) returned _ {
      durable and match progress {
        :descent(bookmark) => json.spells(saved, bookmark)
        :ascent(record) => json.spells(saved, record)
      }
    }
  }

  opened = io.Folder.open_to_edit(folder.path) catch io.Error { reason: :missing, .. } {
    fail Lost {}
  }

  folder.must_be(opened)
  match progress {
    :descent(bookmark) => opened.save(SavedFile.bookmark.file_name, json.encode(bookmark))

    // The sheet comes second, since it can be made again from the record.
    :ascent(record) => {
      opened.save(SavedFile.record.file_name, json.encode(record))
      opened.save(SavedFile.sheet.file_name, sheet.write(record.ascent))
    }
  }
}
