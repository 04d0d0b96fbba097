// Packs files into a ZIP archive, without compressing them. The layout is from PKWARE's APPNOTE.
import crc
import time

pub data Entry { name: Text, text: Text }

const needed_version = 20
const names_are_utf8 = 0x0800

// The first and the last time that the format can hold.
const earliest = time.Date { year: 1980, month: 1, day: 1 }.start_of_day()
const latest = time.Date { year: 2108, month: 1, day: 1 }.start_of_day() - 1s

// A ZIP has no time zones, so `local_time` is the moment at which UTC reads as the person's clock.
pub fn pack(entries: [Entry], local_time: Moment) -> List<u8> {
  dated = min(max(local_time, earliest), latest)
  var archive = List<u8>(), directory = List<u8>()
  for entry in entries {
    directory.put_le32(0x02014b50)
    directory.put_le16(needed_version)
    put_details(edit directory, entry, dated)
    directory.grow_by(10, 0)  // There's no comment, disk number or attribute.
    directory.put_le32(u32(archive.size))
    directory.extend(entry.name)

    archive.put_le32(0x04034b50)
    put_details(edit archive, entry, dated)
    archive.extend(entry.name)
    archive.extend(entry.text)
  }

  archive + directory + ending(entries.size, directory.size, archive.size)
}

// The part that an entry's own header shares with its line in the directory.
fn put_details(edit out: List<u8>, entry: Entry, dated: Moment) {
  (date, clock) = (time.date(dated), time.time_of_day(dated))
  out.put_le16(needed_version)
  out.put_le16(names_are_utf8)
  out.put_le16(0)  // There's no compression.
  out.put_le16(u16(clock.hour * 2048 + clock.minute * 32 + clock.second / 2))
  out.put_le16(u16((date.year - 1980) * 512 + date.month * 32 + date.day))
  out.put_le32(crc.crc32(0, entry.text))
  out.put_le32(u32(entry.text.size))
  out.put_le32(u32(entry.text.size))
  out.put_le16(u16(entry.name.size))
  out.put_le16(0)  // There's no extra field.
}

fn ending(count: Int, directory_size: Int, directory_start: Int) -> List<u8> {
  var out = List<u8>()
  out.put_le32(0x06054b50)
  out.put_le32(0)  // It's all on one disk.
  out.put_le16(u16(count))
  out.put_le16(u16(count))
  out.put_le32(u32(directory_size))
  out.put_le32(u32(directory_start))
  out.put_le16(0)  // There's no comment.
  out
}
