// A cast's folder. Nothing is saved on the way down, since the feed itself holds the descent.
import io
import json
import ./cast { Cast, Record }
import ./sheet

// Returns none if no ascent has begun in this folder.
pub fn load(folder: Path) -> Cast? {
  saved = io.read("{folder}/cast.json") catch io.Error { reason: :missing, .. } { return none }
  Cast.resume(json.decode_saved<Record>(saved))
}

// The sheet comes second, since it can be made again from the record.
pub fn save(folder: Path, record: Record) {
  io.save("{folder}/cast.json", json.encode(record))
  io.save("{folder}/bottles.csv", sheet.write(record.ascent))
}
