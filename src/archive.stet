// A cast's folder. Nothing is saved on the way down, since the feed itself holds the descent.
import io
import json
import ./cast { Cast, Record, is_record_of }
import ./sheet

// Returns none if no ascent has begun in this folder.
pub fn load(folder: Path) -> Cast? {
  // A record that can't be read is never taken for a new cast, which would overwrite it.
  claim if succeeds and result is none { io.read failed io.Error { reason: :missing, .. } }

  // If it reads what `save` wrote, it resumes all of that.
  claim every io.read(_, _) returned saved {
    every record: Record {
      if json.spells(saved, record) {
        succeeds and result is some(cast) and is_record_of(record, cast)
      }
    }
  }

  saved = io.read("{folder}/cast.json") catch io.Error { reason: :missing, .. } { return none }
  Cast.resume(json.decode_saved<Record>(saved))
}

// The sheet comes second, since it can be made again from the record.
pub fn save(folder: Path, record: Record) {
  claim if succeeds {
    any io.save(_, saved, durable) returned _ { durable and json.spells(saved, record) }
  }

  io.save("{folder}/cast.json", json.encode(record))
  io.save("{folder}/bottles.csv", sheet.write(record.ascent))
}
