// Packs files into a ZIP archive, without compressing them. The layout is from PKWARE's APPNOTE.
import crc

pub data Entry { name: Text, text: Text }

const needed_version = 20
const names_are_utf8 = 0x0800
const first_of_january_1980 = 0x0021

pub fn pack(entries: [Entry]) -> List<u8> {
  var archive = List<u8>(), directory = List<u8>()
  for entry in entries {
    directory.put_le32(0x02014b50)
    directory.put_le16(needed_version)
    put_details(edit directory, entry)
    directory.grow_by(10, 0)  // There's no comment, disk number or attribute.
    directory.put_le32(u32(archive.size))
    directory.extend(entry.name)

    archive.put_le32(0x04034b50)
    put_details(edit archive, entry)
    archive.extend(entry.name)
    archive.extend(entry.text)
  }

  archive + directory + ending(entries.size, directory.size, archive.size)
}

// The part that an entry's own header shares with its line in the directory.
fn put_details(edit out: List<u8>, entry: Entry) {
  out.put_le16(needed_version)
  out.put_le16(names_are_utf8)
  out.put_le32(0)  // There's no compression, and the time is midnight.
  out.put_le16(first_of_january_1980)
  out.put_le32(crc.crc32(0, entry.text))
  out.put_le32(u32(entry.text.size))
  out.put_le32(u32(entry.text.size))
  out.put_le16(u16(entry.name.size))
  out.put_le16(0)  // There's no extra field.
}

fn ending(count: Int, directory_size: Int, directory_start: Int) -> List<u8> {
  var out = List<u8>()
  out.put_le32(0x06054b50)
  out.put_le32(0)  // It's all on one disk.
  out.put_le16(u16(count))
  out.put_le16(u16(count))
  out.put_le32(u32(directory_size))
  out.put_le32(u32(directory_start))
  out.put_le16(0)  // There's no comment.
  out
}
