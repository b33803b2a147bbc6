import system { FakeDisk }
import ./samples

with Fs, Disk, FileInfo, FileControl = FakeDisk.new()

test "a folder that goes missing during a command isn't made again" {
  io.make_folders("data")
  opened = Store.open("data", forever)
  io.remove("data")

  expect opened.add(Order.of(samples.sale())) fails io.Error { reason: :missing, .. }
  expect not io.exists("data")
}

test "an order outlasts a power cut, even if its folder was left by a run that was killed" {
  io.make_folders("data")
  if each(false, true) { io.make_folders("data/1001", durable: false) }
  opened = Store.open("data", forever)
  opened.add(Order.of(samples.sale()))

  Disk.restart(each(0..10))
  expect opened.load("1001") == samples.account()
}
