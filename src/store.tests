import system { FakeDisk }
import ./samples

with Fs, Disk, FileInfo, FileControl = FakeDisk.new()

test "a folder that goes missing during a command isn't made again" {
  io.make_folders("data")
  opened = Store.open("data", forever)
  io.remove("data")

  expect opened.add(Order.of(samples.sale())) fails io.Error { reason: :missing, .. }
  expect not io.exists("data")
}

test "an order outlasts a power cut, even if its folder was left by a run that was killed" {
  io.make_folders("data")
  if each(false, true) { io.make_folders("data/1001", durable: false) }
  opened = Store.open("data", forever)
  opened.add(Order.of(samples.sale()))

  Disk.restart(each(0..10))
  expect opened.load("1001") == samples.account()
}

test "an order's choices are saved, and its file names none until one is made" {
  io.make_folders("data/1001")
  opened = Store.open("data", forever)
  var account = samples.account()
  samples.visit(edit account, "B")
  opened.save(account)
  expect not io.read_text("data/1001/account.json").contains("chosen")

  account.choose("visa-4242")
  samples.visit(edit account, "C")
  account.choose("gift-77")
  opened.save(account)
  expect opened.load("1001") == account
}
