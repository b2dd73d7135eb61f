# The count is stored a byte at a time. A cut on its way from 255 to 256 leaves 0, and the log is
# lost.
lasting count: u16 = 255

recover {
  assert count == 255 or count == 256, "no record is lost"
}

count = 256
checkpoint
