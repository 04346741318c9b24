// The device's files. They're behind a port so that a test can make a read fail.

pub port Locker {
  // After :failed the file may be there all the same, and a later try may work.
  read(key: Str) within forever -> found(List<u8>) | missing | damaged | failed
  write(key: Str, contents: [u8]) keeps within forever -> written | failed
}

pub data DeviceLocker {}

pub DeviceLocker is Locker {
  fn read(self, key: Str) -> Locker.read {
    match await Storage.get_file(key) {
      :found(file) => :found(await Files.read_bytes(file) else return :damaged)
      :missing => :missing
      :failed(_) => :failed
    }
  }

  fn write(self, key: Str, contents: [u8]) -> Locker.write {
    file = Files.from_bytes(key, "application/octet-stream", contents)
    if await Storage.set_file(key, file) { :written } else { :failed }
  }
}
