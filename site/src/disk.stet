// Texts that outlast a crash, each kept apart from the others. It's a port so that tests can have a
// disk that's slow, that refuses, or whose changes a tab never hears of.
pub const folder = "progress/"

pub port Disk {
  read(name: Str) within forever -> found(Text) | damaged | missing | refused

  write(name: Str, text: Str) keeps within forever -> on_disk | refused
}

pub data BrowserDisk {}

pub BrowserDisk is Disk {
  fn read(self, name: Str) -> Disk.read {
    // A file that another tab has just replaced may not open, so it gets a second try. After that
    // it counts as damaged, or it could never be saved again.
    for _ in 0..2 {
      match await Storage.get_file(folder + name) {
        :found(file) => if await Files.read_text(file) is some(text) { return :found(text) }
        :missing => return :missing
        :failed(_) => return :refused
      }
    }

    :damaged
  }

  fn write(self, name: Str, text: Str) -> Disk.write {
    file = Files.from_bytes(name, "application/json", text)
    if await Storage.set_file(folder + name, file) { :on_disk } else { :refused }
  }
}
