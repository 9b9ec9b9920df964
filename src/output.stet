// The records as the new name service gets them.
import json { Json }
import ./records { Record }
import ./weights { Entry }

data File { records: List<WrittenRecord> }
data WrittenRecord { regions: List<Text>, primary: List<Entry>, backup: List<Entry> }

File is Json

pub fn records_json(converted: [Record]) -> Text {
  written = converted.map(record => WrittenRecord {
    regions: record.regions,
    primary: record.lists.primary.entries(),
    backup: record.lists.backup.entries(),
  })

  json.pretty(json.encode(File { records: written })) + "\n"
}
