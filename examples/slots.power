# A count that survives any number of cuts, with no task. The new value goes into the slot that isn't
# in use, and then one byte, which a cut can't split, switches to it.
lasting count: u16 = [255, 0]
lasting live: u8

recover {
  assert count[live] >= 255 and count[live] <= 257, "no record is lost"
}

while count[live] < 257 {
  count[1 - live] = count[live] + 1
  live = 1 - live
}
