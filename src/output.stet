// The records as the new name service gets them.
import json { Json }
import ./records { Record }
import ./weights { Entry }

data File { records: List<WrittenRecord> }
data WrittenRecord { regions: List<Text>, primary: List<Entry>, backup: List<Entry> }

File is Json

// The text is JSON that has just these records, in this order.
pub spec fn has_records(text: [u8], converted: [Record]) -> Bool {
  any file: File {
    json.means(text, file)
      and file.records.size == converted.size
      and every at, record in converted { file.records[at].says(record) }
  }
}

spec fn WrittenRecord.says(self, record: Record) -> Bool {
  @regions == record.regions
    and record.lists.primary.is_written_as(@primary)
    and record.lists.backup.is_written_as(@backup)
}

pub fn records_json(converted: [Record]) -> Text {
  claim has_records(result, converted)

  written = converted.map(record => WrittenRecord {
    regions: record.regions,
    primary: record.lists.primary.entries(),
    backup: record.lists.backup.entries(),
  })

  json.pretty(json.encode(File { records: written })) + "\n"
}
