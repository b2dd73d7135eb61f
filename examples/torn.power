# A record and its checksum are written one after the other, so a cut can fall between them.
lasting altitude
lasting speed
lasting checksum

recover {
  assert checksum == altitude + speed, "the record is whole"
}

altitude = 9000
speed = 420
checksum = altitude + speed
