import system { FakeDisk }

with Fs, Disk, FileInfo, FileControl = FakeDisk.new()

test "a file is read up to the limit, but for half a character" {
  text = "café 予算"
  limit = each(0..text.size + 2)
  Fs.write_file("file", text)
  expect read("file", limit)
    == FileStart { bytes: text.first_bytes(limit).bytes, is_cut: limit < text.size }
}
