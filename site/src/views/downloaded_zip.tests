// A downloaded ZIP is read back, by both its directory and its files' own headers.
import clock { FakeClock }
import test_tabs { BrowserTab, open_blank_tab, wait }
import time
import ./steps { go_to, last_download, pick }

with test_tabs

// `dated` is written as in "2027-03-01 09:15:30".
pub data Zipped { name: Text, dated: Text, body: List<u8> }

pub fn unzip(archive: [u8]) -> List<Zipped> {
  ending = archive.size - 22
  var files = List<Zipped>(), at = long(archive, ending + 16)
  for _ in 0..short(archive, ending + 10) {
    (header, name_size) = (long(archive, at + 42), short(archive, at + 28))
    expect archive[at + 6..at + 32] == archive[header + 4..header + 30]
    (hour, day, start) = (short(archive, at + 12), short(archive, at + 14), header + 30 + name_size)
    date = [1980 + day / 512, day / 32 % 16, day % 32].map(it => it.zero_pad(2)).join("-")
    of_day = [hour / 2048, hour / 32 % 64, hour % 32 * 2].map(it => it.zero_pad(2)).join(":")
    files.push(Zipped {
      name: archive[header + 30..start].utf8_lossy(),
      dated: "{date} {of_day}",
      body: archive[start..start + long(archive, at + 24)],
    })

    at += 46 + name_size
  }

  files
}

fn short(bytes: [u8], at: Int) -> Int { bytes.le16(at) else panic("it's cut short") }
fn long(bytes: [u8], at: Int) -> Int { bytes.le32(at) else panic("it's cut short") }

fn open_in(zone: Str) -> BrowserTab {
  tab = open_blank_tab()
  tab.set_time_zone(zone)
  tab.visit("/")
  tab
}

fn download_at(tab: BrowserTab, utc: Str) -> List<Zipped> {
  tab.click("Export")
  wait((time.parse(utc) else panic("that's no time")) - Clock.now())
  for button in ["Download 20 pages as a ZIP", "Close"] { tab.click(button) }
  unzip(last_download(tab))
}

test "each file has the time of its download, and only the edited page differs"
    with Clock = FakeClock() {
  set_time_limit(120s)
  tab = open_in("UTC")
  first = download_at(tab, "2027-03-01T09:15:30Z")
  expect first.map(file => file.dated) == List.filled(20, Text("2027-03-01 09:15:30"))

  go_to(tab, "Pages", "Shop")
  pick(tab, "caption", "From $45")
  tab.type("Words", "From $49.99")
  second = download_at(tab, "2027-03-01T09:16:30Z")
  expect second.map(file => file.dated) == List.filled(20, Text("2027-03-01 09:16:30"))
  changed = second.filter(now => not first.any(was => (was.name, was.body) == (now.name, now.body)))
  expect changed.map(file => file.name) == ["shop.html"] and changed[0].body.contains("From $49.99")
}

test "the date is what the person's clock says, in any zone and season" with Clock = FakeClock() {
  set_time_limit(120s)
  (zone, utc, local) = each(
    ("Asia/Kathmandu", "2027-12-31T18:15:00Z", "2028-01-01 00:00:00"),
    ("Pacific/Honolulu", "2028-01-01T09:59:59Z", "2027-12-31 23:59:58"),
    ("Pacific/Kiritimati", "2028-02-28T10:30:11Z", "2028-02-29 00:30:10"),
    ("America/New_York", "2027-03-14T06:59:50Z", "2027-03-14 01:59:50"),
    ("America/New_York", "2027-03-14T07:00:10Z", "2027-03-14 03:00:10"),
    // A ZIP's dates run from 1980 to 2107, so a clock that's beyond them gets the nearest.
    ("UTC", "2107-12-31T23:59:50Z", "2107-12-31 23:59:50"),
    ("UTC", "2200-06-01T12:00:00Z", "2107-12-31 23:59:58"),
    ("UTC", "1970-06-01T12:00:00Z", "1980-01-01 00:00:00"),
  )

  Clock.ms = (time.parse(utc) else panic("that's no time")).ms() - 30_000
  expect download_at(open_in(zone), utc).map(file => file.dated) == List.filled(20, Text(local))
}
