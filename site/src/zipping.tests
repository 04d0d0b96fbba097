import codec

// Python's zipfile wrote this for the same two files and date.
const reference = [
  "504b0304140000080000ef49615eac2a93d8020000000200000002000000c3a96869504b0304140000080000",
  "ef49615e00000000000000000000000002000000c3bc504b01021400140000080000ef49615eac2a93d80200",
  "000002000000020000000000000000000000000000000000c3a9504b01021400140000080000ef49615e0000",
  "00000000000000000000020000000000000000000000000022000000c3bc504b050600000000020002006000",
  "0000420000000000",
]

test "it writes what another library does" {
  entries = [Entry { name: "é", text: "hi" }, Entry { name: "ü", text: "" }]
  dated = time.parse("2027-03-01T09:15:30Z") else panic("that's no time")
  expect codec.hex(pack(entries, dated)) == reference.join("")
}
