import system { FakeDisk }

with Fs, Disk, FileInfo, FileControl = FakeDisk.new()

fn open() -> ProgressFile { ProgressFile.open("progress", Progress {}) }

test "the latest progress is read back, even if it was written on a full disk" {
  var file = open()
  Fs.free_bytes = 0
  for count in 1..=each(1..=4) {
    file.write(Progress { acknowledged: count }, durable: count == 2)
    expect open().latest == Progress { acknowledged: count }
  }
}

test "a power cut never goes back past a durable write" {
  var file = open(), durable = 0
  Fs.garbles_torn_writes = true
  Fs.power_loss_after = each(0..10)
  for count in 1..=6 {
    file.write(Progress { reserved: count }, durable: count % 2 == 0) catch _ { break }
    if count % 2 == 0 { durable = count }
  }

  Disk.restart(each(0..10))
  expect open().latest.reserved >= durable
}

test "a write works again after a failed sync" {
  var file = open()
  Fs.failing_syncs = 1
  expect file.write(Progress { reserved: 1 }, durable: true) fails _
  file.write(Progress { reserved: 2 }, durable: true)
  Disk.restart(0)
  expect open().latest.reserved == 2
}

test "a damaged file isn't taken for a new one" {
  Fs.files["progress"] = List.filled(each(0, 10, 2 * slot_bytes), u8(0))
  expect open() fails Damaged {}
}
