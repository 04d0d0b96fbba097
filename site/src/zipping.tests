import codec

// Python's zipfile wrote this for the same two files.
const reference = [
  "504b030414000008000000002100ac2a93d8020000000200000002000000c3a96869504b0304140000080000",
  "0000210000000000000000000000000002000000c3bc504b0102140014000008000000002100ac2a93d80200",
  "000002000000020000000000000000000000000000000000c3a9504b01021400140000080000000021000000",
  "00000000000000000000020000000000000000000000000022000000c3bc504b050600000000020002006000",
  "0000420000000000",
]

expect codec.hex(pack([Entry { name: "é", text: "hi" }, Entry { name: "ü", text: "" }]))
  == reference.join("")
