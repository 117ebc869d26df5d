import system { FakeDisk }

with Fs, Disk, FileInfo, FileControl = FakeDisk.new()

fn open() -> ProgressFile { ProgressFile.open("progress", Progress {}) }

test "the latest progress is read back, even if it was written on a full disk" {
  var file = open()
  Fs.free_bytes = 0
  for count in 1..=each(1..=4) {
    file.write(Progress { acknowledged: count }, durable: count == 2)
    expect open().latest == Progress { acknowledged: count }
  }
}

test "a power cut never goes back past a durable write" {
  var file = open(), durable = 0
  Fs.garbles_torn_writes = true
  Fs.power_loss_after = each(0..10)
  for count in 1..=6 {
    file.write(Progress { reserved: count }, durable: count % 2 == 0) catch _ { break }
    if count % 2 == 0 { durable = count }
  }

  Disk.restart(each(0..10))
  expect open().latest.reserved >= durable
}

type Step = write | write_durably | kill | power_cut(seed: u8)

test "over many runs, it's never behind what was synced, or what an earlier run read" (
  steps: List<Step>,
) {
  Fs.garbles_torn_writes = true
  var file = open(), written = 0, certain = 0
  for step in steps {
    match step {
      :write | :write_durably => {
        written += 1
        file.write(Progress { acknowledged: written }, durable: step is :write_durably)
        if step is :write_durably { certain = written }
      }
      :kill => {
        latest = file.latest
        file = open()
        expect file.latest == latest
        certain = latest.acknowledged
      }
      :power_cut(seed) => {
        Disk.restart(Int(seed))
        file = open()
        expect certain <= file.latest.acknowledged <= written
        certain = file.latest.acknowledged
      }
    }
  }
}

test "a slot with a damaged byte is passed over" {
  var file = open()
  file.write(Progress { reserved: 1000 }, durable: true)
  file.write(Progress { reserved: 2000 }, durable: true)
  at = each(0..encode(Slot { generation: 2, progress: file.latest }).size)
  Fs.files["progress"][at] ^= 1
  expect open().latest == Progress { reserved: 1000 }
}

test "a write works again after a failed sync" {
  var file = open()
  Fs.failing_syncs = 1
  expect file.write(Progress { reserved: 1 }, durable: true) fails _
  file.write(Progress { reserved: 2 }, durable: true)
  Disk.restart(0)
  expect open().latest.reserved == 2
}

test "a damaged file isn't taken for a new one" {
  Fs.files["progress"] = List.filled(each(0, 10, 2 * slot_bytes), u8(0))
  expect open() fails Damaged {}
}
